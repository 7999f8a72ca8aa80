// Changing a diet with dated lines: changes, special meals and an end.
import server/scenarios { CommandResult, run_command }
import ./diet_file
import ./main { expect_rejected_at, expect_rows, with_file, zoo }
import ./model { Offset, Plan, date_at }
import ./sheet

// Changes

test "a change replaces only what it names" with scenarios {
  diet = """
    animal Pip the otter
      from 2027-01-15 feed [eel, [crab, mussels]]
      start 2027-01-04
      feed [[herring, smelt, trout], clams]
      on Sunday feed [ice block, shrimp]
      from 2027-01-11 fast on Tuesday, Friday
    """
  expect_rows(diet, "2027-01-08", [
    "[ ]  Pip the otter  trout",
    "[ ]  Pip the otter  clams",
    "[ ]  Pip the otter  ice block  (Sunday exception)",
    "[ ]  Pip the otter  herring",
    "  Pip the otter  FAST: serve nothing",
    "[ ]  Pip the otter  clams",
    "[ ]  Pip the otter  smelt",
    "  Pip the otter  FAST: serve nothing",
    "[ ]  Pip the otter  eel",
    "[ ]  Pip the otter  shrimp  (Sunday exception)",
    "[ ]  Pip the otter  crab",
  ])
}

test "an exception that keeps some of its weekdays carries on" with scenarios {
  diet = """
    animal Asha the lion
      start 2027-01-04
      feed [beef, horse, goat]
      on Fri to Sun feed [rabbit, quail, shank, rat]
      fast on Monday
      from 2027-01-18 usual on Sat
      from 2027-01-11 on Saturday feed [ribs, liver]
      from 2027-01-11 usual on Monday
    """
  expect_rows(diet, "2027-01-14", [
    "[ ]  Asha the lion  beef",
    "[ ]  Asha the lion  rat  (Friday exception)",
    "[ ]  Asha the lion  ribs  (Saturday exception)",
    "[ ]  Asha the lion  rabbit  (Sunday exception)",
    "[ ]  Asha the lion  horse",
    "[ ]  Asha the lion  goat",
    "[ ]  Asha the lion  beef",
    "[ ]  Asha the lion  horse",
    "[ ]  Asha the lion  quail  (Friday exception)",
    "[ ]  Asha the lion  goat",
    "[ ]  Asha the lion  shank  (Sunday exception)",
  ])
}

test "a change that clashes or precedes the start prints no sheet" with scenarios {
  expect_rejected_at(
    6,
    "feed hay\nfrom 2027-02-01 fast on Mon to Wed\nfrom 2027-02-02 on Tuesday feed figs\n"
      + "from 2027-02-01 usual on Tuesday",
    "conflicts with line 4",
  )
  expect_rejected_at(4, "feed hay\nfrom 2027-01-03 feed bran", "conflicts with line 2")
}

// Special meals

test "a special meal beats a weekday's rule, but not a dated fast" with scenarios {
  diet = """
    animal Bo the bear
      start 2027-01-04
      feed [apples, carrots, salmon]
      on Wednesday feed [honey, nuts]
      fast on Thursday
      on 2027-01-11, 2027-01-06 to 2027-01-09, 2027-01-07 feed [mince, [porridge, soft fish]]
      fast on 2027-01-08
    """
  expect_rows(diet, "2027-01-05", [
    "[ ]  Bo the bear  carrots",
    "[ ]  Bo the bear  mince  (special meal)",
    "[ ]  Bo the bear  porridge  (special meal)",
    "  Bo the bear  FAST: serve nothing",
    "[ ]  Bo the bear  mince  (special meal)",
    "[ ]  Bo the bear  salmon",
    "[ ]  Bo the bear  soft fish  (special meal)",
    "[ ]  Bo the bear  apples",
    "[ ]  Bo the bear  honey  (Wednesday exception)",
    "  Bo the bear  FAST: serve nothing",
  ])
}

test "special meals that share a date print no sheet" with scenarios {
  expect_rejected_at(
    6,
    "feed hay\non 2027-02-01 to 2027-02-07 feed mash\non 2027-02-08 feed figs\n"
      + "on 2027-01-20, 2027-02-07 feed cake",
    "conflicts with line 4",
  )
}

// The end

test "an animal's row says when its diet ended, even on a later fast" with scenarios {
  sheets = """
    Kitchen sheet for Wednesday 2027-01-06
    ======================================
    [ ]  Pip the otter  smelt
    [ ]  Zoë            2 kg hay

    Kitchen sheet for Thursday 2027-01-07
    =====================================
    [ ]  Pip the otter  clams
         Zoë            (diet ended 2027-01-06)

    """
  with_file("{zoo}\nend 2027-01-06\nfast on 2027-01-07", () => {
    expect run_command("zoo --from 2027-01-06 --to 2027-01-07") == CommandResult { stdout: sheets }
  })
}

test "nothing takes effect after the end, and a change restarts a menu that reads the same"
    with scenarios {
  diet = """
    animal Kit the fox
      end 2027-01-07
      start 2027-01-04
      feed [end cuts, from the freezer, usual mix]
      fast on 2027-01-08
      on 2027-01-09 feed egg

    animal Tam the tapir
      start 2027-01-04
      feed hay
      FROM 2027-01-04 feed [bran, figs]
      from 2027-01-07 feed [bran, figs]
    """
  expect_rows(diet, "2027-01-04", [
    "[ ]  Kit the fox    end cuts\n[ ]  Tam the tapir  bran",
    "[ ]  Kit the fox    from the freezer\n[ ]  Tam the tapir  figs",
    "[ ]  Kit the fox    usual mix\n[ ]  Tam the tapir  bran",
    "[ ]  Kit the fox    end cuts\n[ ]  Tam the tapir  bran",
    "     Kit the fox    (diet ended 2027-01-07)\n[ ]  Tam the tapir  figs",
    "     Kit the fox    (diet ended 2027-01-07)\n[ ]  Tam the tapir  bran",
  ])
}

// Planning ahead

test "a new change, special meal or end leaves the sheets before its date alone" (
  plan: Plan,
  offset: Offset,
) {
  date = date_at(plan.start + offset)
  before = diet_file.read_diets(plan.file())
  for line in [
    "from {date} feed [a, b]",
    "from {date} on Sat to Mon feed [a, b]",
    "from {date} fast on Tue, Wed",
    "from {date} usual on Mon to Sun",
    "on {date_at(plan.start + offset + 9)}, {date} feed [a, b]",
    "end {date}",
  ] {
    after = diet_file.read_diets("{plan.file()}{line}") catch rejected {
      expect rejected.problems.all(problem => problem.message.contains(": Pip has two "))
      continue
    }

    for day in 0..plan.start + offset {
      expect sheet.kitchen_sheet(after, date_at(day)) == sheet.kitchen_sheet(before, date_at(day))
    }
  }
}
