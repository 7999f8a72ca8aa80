# Diets for the riverside house and the big cats.

animal Pip the otter
  start 2027-01-04
  feed [
    [300 g herring, 250 g smelt, 300 g trout],  # fish
    [400 g clams, 6 crayfish],                  # shellfish
  ]
  on Sunday feed ice block + 200 g shrimp
  fast on 2027-01-08  # dental check

animal Asha the lion
  start 2027-01-01
  feed [5 kg beef, 4 kg horse]
  on Saturday feed [2 rabbits, "1 shank, on the bone"]
  fast on Monday, Thursday
