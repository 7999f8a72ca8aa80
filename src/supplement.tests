// How supplements show on the sheets that the real main prints. Their slips are in slips.tests.
import server/scenarios
import ./main { expect_rejected_at, expect_rows }

test "a daily supplement goes with every meal, and never without one" with scenarios {
  diet = """
    animal Pip
      add zinc
      start 2027-01-04
      feed [add water to pellets, hay]
      on Tuesday feed shrimp
      fast on Wednesday, Thursday, 2027-01-08
      on 2027-01-07 feed mince
      ADD "vitamins A, D"  # from the vet
      end 2027-01-09
    """
  expect_rows(diet, "2027-01-03", [
    "  Pip  (diet starts 2027-01-04)",
    "[ ]  Pip  add water to pellets  + zinc  + vitamins A, D",
    "[ ]  Pip  shrimp  (Tuesday exception)  + zinc  + vitamins A, D",
    "  Pip  FAST: serve nothing",
    "[ ]  Pip  mince  (special meal)  + zinc  + vitamins A, D",
    "  Pip  FAST: serve nothing",
    "[ ]  Pip  hay  + zinc  + vitamins A, D",
    "  Pip  (diet ended 2027-01-09)",
  ])
}

test "a supplement on weekdays comes after the note, and only for its own animal" with scenarios {
  diet = """
    animal Pip
      start 2027-01-04
      add 1 thiamine tablet
      feed [[herring, smelt], clams]
      on Friday feed shrimp
      on Tue, Friday add 5 g calcium

    animal Asha
      start 2027-01-04
      feed [beef, horse]
    """
  expect_rows(diet, "2027-01-07", [
    "[ ]  Pip   clams  + 1 thiamine tablet\n[ ]  Asha  horse",
    "[ ]  Pip   shrimp  (Friday exception)  + 1 thiamine tablet  + 5 g calcium\n[ ]  Asha  beef",
    "[ ]  Pip   herring  + 1 thiamine tablet\n[ ]  Asha  horse",
  ])
}

test "a supplement on dates runs through special meals and changes" with scenarios {
  diet = """
    animal Pip
      start 2027-01-04
      feed [herring, smelt]
      on 2027-01-05 to 2027-01-07, 2027-01-06 add probiotic paste
      on 2027-01-06 feed mince
      from 2027-01-07 feed [trout, clams]
    """
  expect_rows(diet, "2027-01-04", [
    "[ ]  Pip  herring",
    "[ ]  Pip  smelt  + probiotic paste",
    "[ ]  Pip  mince  (special meal)  + probiotic paste",
    "[ ]  Pip  trout  + probiotic paste",
    "[ ]  Pip  clams",
  ])
}

test "each line of supplements shows once, in the order of the lines" with scenarios {
  diet = """
    animal Pip
      start 2027-01-04
      feed [add water to pellets, hay]
      on Mon, Sun to Mon add zinc
      ADD "vitamins A, D"  # from the vet
      add zinc
    """
  expect_rows(diet, "2027-01-04", [
    "[ ]  Pip  add water to pellets  + zinc  + vitamins A, D  + zinc",
    "[ ]  Pip  hay  + vitamins A, D  + zinc",
  ])
}

test "a supplement that names a fasting day doesn't lift the fast" with scenarios {
  fast = each("Monday", "2027-01-04")
  days = each("Monday", "2027-01-04")
  expect_rows(
    "animal Pip\nstart 2027-01-04\nfeed [hay, bran]\nfast on {fast}\non {days} add zinc",
    "2027-01-04",
    ["  Pip  FAST: serve nothing  (not given: zinc)", "[ ]  Pip  hay"],
  )
}

test "a fast's row says which doses weren't given" with scenarios {
  diet = """
    animal Asha
      start 2027-01-04
      feed [beef, horse]
      fast on Monday, Thursday
      fast on 2027-01-06
      on 2027-01-07 feed mince
      add thiamine
      on Mon, Thu add calcium
      on 2027-01-04 to 2027-01-11, 2027-01-06 add antibiotic
      fast on 2027-01-08
      end 2027-01-07

    animal Pip
      start 2027-01-04
      feed herring
    """
  pip = "\n[ ]  Pip   herring"
  expect_rows(diet, "2027-01-04", [
    "     Asha  FAST: serve nothing  (not given: calcium)  (not given: antibiotic){pip}",
    "[ ]  Asha  beef  + thiamine  + antibiotic{pip}",
    "     Asha  FAST: serve nothing  (not given: antibiotic){pip}",
    "[ ]  Asha  mince  (special meal)  + thiamine  + calcium  + antibiotic{pip}",
    "     Asha  (diet ended 2027-01-07){pip}",
  ])
}

test "a supplement before the start prints no sheet" with scenarios {
  expect_rejected_at(
    4,
    "feed herring\non 2027-01-02 to 2027-01-06 add zinc",
    "conflicts with line 2: Tam has a supplement before the diet starts",
  )
}
