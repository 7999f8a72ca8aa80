// These tests run the real main on a simulated machine.
import tasks
import server/scenarios { CommandResult, run_command, start_command }
import ./model { Offset, Plan, date_at, weekday_names }

const zoo = """
  animal Pip the otter
    start 2027-01-04
    feed [[herring, smelt, trout], clams]
  animal Zoë
    start 2027-01-05
    feed 2 kg hay
  """

fn with_file(text: Str, scene: fn()) {
  scenarios.run(main, autostart: false, files: [("zoo", text)], scene)
}

// Expects the command to print a sheet with each of these bodies, from a date such as "2027-01-04".
pub fn expect_rows(diet: Str, from: Str, bodies: [Str]) {
  first = time.Date.parse(from) else panic("that's not a date")
  var sheets = List<Text>(), last = first
  for offset, body in bodies {
    last = time.Date.from_day_number(first.day_number() + offset)
    title = "Kitchen sheet for {weekday_names[last.weekday() - 1]} {last}"
    sheets.push("{title}\n{"=".repeat(title.size)}\n{body}\n")
  }

  with_file(diet, () => {
    expect run_command("zoo --from {first} --to {last}")
      == CommandResult { stdout: sheets.join("\n") }
  })
}

// Expects a rotation, as it's typed, to serve these meals on one day after another.
pub fn expect_rotation(name: Str, typed: Str, meals: [Str]) {
  diet = "animal {name}\nstart 2027-01-04\nfeed [{typed}]  # on Sunday (see the vet\n"
  rows = meals.map(meal => "[ ]  {name}  {meal}")
  expect_rows(diet, "2027-01-04", rows.map(row => row[..]))
}

// Expects the command to reject these rules, which begin at line 3 of Tam's diet.
pub fn expect_rejected_at(line: Int, rules: Str, reason: Str = "") {
  with_file("animal Tam\nstart 2027-01-04\n{rules}\n", () => {
    run = run_command("zoo --from 2027-01-04 --to 2027-01-06")
    expect run.stdout == ""
    expect run.exit_code == 1 and run.stderr.starts_with("zoo:{line}: {reason}")
  })
}

test "there's a sheet for each date in the range" with scenarios {
  sheets = """
    Kitchen sheet for Monday 2027-01-04
    ===================================
    [ ]  Pip the otter  herring
         Zoë            (diet starts 2027-01-05)

    Kitchen sheet for Tuesday 2027-01-05
    ====================================
    [ ]  Pip the otter  clams
    [ ]  Zoë            2 kg hay

    """
  with_file(zoo, () => {
    expect run_command("zoo --from 2027-01-04 --to 2027-01-05") == CommandResult { stdout: sheets }
  })
}

test "a sheet points out fasts and exceptions" with scenarios {
  sheets = """
    Kitchen sheet for Saturday 2027-01-09
    =====================================
    [ ]  Pip the otter  clams
         Zoë            FAST: serve nothing

    Kitchen sheet for Sunday 2027-01-10
    ===================================
    [ ]  Pip the otter  herring
    [ ]  Zoë            ice block  (Sunday exception)

    """
  with_file("{zoo}\nfast on Saturday\non Sunday feed ice block", () => {
    expect run_command("zoo --from 2027-01-09 --to 2027-01-10") == CommandResult { stdout: sheets }
  })
}

test "a file from Windows, with ## comments, is printed across a leap day" with scenarios {
  diet = """
    \u{feff}## Otters
    animal Pip
      start 2028-02-27
      feed [[herring, smelt], clams] ## no crab, ever

    animal Kit
      start 2028-02-29
      feed [mince, egg]

    """
  sheets = """
    Kitchen sheet for Monday 2028-02-28
    ===================================
    [ ]  Pip  clams
         Kit  (diet starts 2028-02-29)

    Kitchen sheet for Tuesday 2028-02-29
    ====================================
    [ ]  Pip  smelt
    [ ]  Kit  mince

    Kitchen sheet for Wednesday 2028-03-01
    ======================================
    [ ]  Pip  clams
    [ ]  Kit  egg

    """
  with_file(diet.replace("\n", "\r\n"), () => {
    expect run_command("zoo --from 2028-02-28 --to 2028-03-01") == CommandResult { stdout: sheets }
  })
}

test "every rotation has kept its place ten years after the start" with scenarios {
  diet = """
    animal Pip
      start 2027-01-04
      feed [[[herring, sprat], smelt, trout], clams]
      on Sunday feed [ice, egg, shrimp]
      fast on Monday
    """
  expect_rows(diet, "2037-01-02", [
    "[ ]  Pip  trout",
    "[ ]  Pip  clams",
    "[ ]  Pip  shrimp  (Sunday exception)",
    "  Pip  FAST: serve nothing",
    "[ ]  Pip  sprat",
    "[ ]  Pip  clams",
  ])
}

test "a tab in quotes is a space on the sheet" with scenarios {
  with_file("animal \"Lion,\told\"\nstart 2027-01-04\nfeed \"1,5\tkg beef\"", () => {
    expect run_command("zoo --from 2027-01-04").stdout.lines()[2] == "[ ]  Lion, old  1,5 kg beef"
  })
}

test "the range begins today, and is one day long, unless it's given" with scenarios {
  with_file(zoo, () => {
    now = time.date(Clock.now())
    expect run_command("zoo") == run_command("zoo --from {now} --to {now}")
    expect run_command("zoo --from 2027-02-01")
      == run_command("zoo --from 2027-02-01 --to 2027-02-01")
  })
}

test "a rejected file prints its problems, and no sheet" with scenarios {
  stderr = """
    zoo:7: conflicts with line 6: Zoë has two `feed` lines
    zoo:8: Bo has no `start` line

    """
  with_file("{zoo}\nfeed oats\nanimal Bo\nfeed hay", () => {
    expect run_command("zoo --from 2027-01-04") == CommandResult { exit_code: 1, stderr }
  })
}

test "a second diet, a missing start or two rules for a weekday prints no sheet" with scenarios {
  pip = "animal Pip\nstart 2027-01-04\nfeed herring\n"
  (diet, problem) = each(
    (
      "{pip}animal PIP\nstart 2027-01-04\nfeed clams",
      "4: conflicts with line 1: PIP has two diets",
    ),
    (pip.replace("start 2027-01-04\n", ""), "1: Pip has no `start` line"),
    (
      "{pip}on Sat to Mon feed ice\nfast on Sunday",
      "5: conflicts with line 4: Pip has two rules for Sunday",
    ),
  )
  with_file(diet, () => {
    expect run_command("zoo --from 2027-01-04")
      == CommandResult { exit_code: 1, stderr: "zoo:{problem}\n" }
  })
}

test "a wrong command line or a missing file exits with 2" with scenarios {
  with_file(zoo, () => {
    expect run_command("x")
      == CommandResult { exit_code: 2, stderr: "rations: \"x\": no such file or folder\n" }
    backwards = run_command("zoo --from 2027-01-05 --to 2027-01-04")
    expect backwards.exit_code == 2 and backwards.stdout == ""
    expect backwards.stderr.contains("--to 2027-01-04 is before the first date, 2027-01-05")
    expect run_command("zoo --from 2027-02-29").exit_code == 2
    expect run_command("--help").stdout.contains("usage")
  })
}

test "a reader that goes away ends the tool with 141" with scenarios {
  with_file(zoo, () => {
    process = start_command("zoo")
    process.close_output()
    expect process.wait_for_exit(1m) == 141
  })
}

test "any range prints what a keeper with bookmarks would serve" (
  plan: Plan,
  first: Offset,
  days: Offset,
) with scenarios {
  expected = plan.sheets(120)
  with_file(plan.file(), () => {
    expect run_command("zoo --from {date_at(0)} --to {date_at(120)}")
      == CommandResult { stdout: expected.join("\n") }
    expect run_command("zoo --from {date_at(first * 2)} --to {date_at(first * 2 + days)}")
      == CommandResult { stdout: expected[first * 2..=first * 2 + days].join("\n") }
  })
}

test "a new change, special meal or end leaves the sheets before its date alone" (
  plan: Plan,
  offset: Offset,
) {
  date = date_at(plan.start + offset)
  before = diet_file.read_diets(plan.file())
  for line in [
    "from {date} feed [a, b]",
    "from {date} on Sat to Mon feed [a, b]",
    "from {date} fast on Tue, Wed",
    "from {date} usual on Mon to Sun",
    "on {date_at(plan.start + offset + 9)}, {date} feed [a, b]",
    "end {date}",
  ] {
    after = diet_file.read_diets("{plan.file()}{line}") catch rejected {
      expect rejected.problems.all(problem => problem.message.contains(": Pip has two "))
      continue
    }

    for day in 0..plan.start + offset {
      expect sheet.kitchen_sheet(after, date_at(day)) == sheet.kitchen_sheet(before, date_at(day))
    }
  }
}

const every_feature = """
  # A comment
  animal "Zoë, the otter"
    start 2027-01-04
    feed [[herring, "1,5 kg smelt"],  # fish
      clams,]
    on Sat to Sun, Tue feed [ice, egg]
    fast on Mon, 2027-01-06 to 2027-01-07
    from 2027-02-01 feed [eel, crab]
    from 2027-02-01 usual on Sat
    from 2027-03-01 on Mon feed egg
    from 2027-03-01 fast on Tue
    on 2027-12-21, 2027-12-23 to 2027-12-24 feed [mince, cake]
    add zinc
    on Tue, Friday add "vitamins A, D"
    on 2027-12-22 to 2027-12-26 add paste
    end 2027-12-25
  """

test "a damaged file is either printed or rejected with one of its lines" (
  edits: List<(u16, u8?)>,
) {
  var bytes = copy every_feature.bytes
  for (position, new_byte) in edits.first_items(3) {
    index = Int(position) % bytes.size
    if new_byte is some(byte) { bytes[index] = byte } else { _ = bytes.remove(index) }
  }

  tasks.isolated(limits: tasks.Limits { cpu: :total(1s), memory: 1 << 28 }, () => check_file(bytes))
}

test "a file that's cut short is either printed or rejected with one of its lines" {
  for size in 0..=every_feature.size { check_file(every_feature.bytes[..size]) }
  expect diet_file.read_diets(every_feature).size == 1
}

fn check_file(bytes: [u8]) {
  diets = diet_file.read_diets(bytes) catch rejected {
    expect not rejected.problems.is_empty()
    expect rejected.problems.all(problem => 1 <= problem.line <= bytes.split('\n').count())
    return
  }

  for offset in 0..7 {
    expect sheet.kitchen_sheet(diets, date_at(offset)).count("\n") == 2 + diets.size
  }
}

test "an animal's row says when its diet ended, even on a later fast" with scenarios {
  sheets = """
    Kitchen sheet for Wednesday 2027-01-06
    ======================================
    [ ]  Pip the otter  smelt
    [ ]  Zoë            2 kg hay

    Kitchen sheet for Thursday 2027-01-07
    =====================================
    [ ]  Pip the otter  clams
         Zoë            (diet ended 2027-01-06)

    """
  with_file("{zoo}\nend 2027-01-06\nfast on 2027-01-07", () => {
    expect run_command("zoo --from 2027-01-06 --to 2027-01-07") == CommandResult { stdout: sheets }
  })
}

test "a change replaces only what it names" with scenarios {
  diet = """
    animal Pip the otter
      from 2027-01-15 feed [eel, [crab, mussels]]
      start 2027-01-04
      feed [[herring, smelt, trout], clams]
      on Sunday feed [ice block, shrimp]
      from 2027-01-11 fast on Tuesday, Friday
    """
  expect_rows(diet, "2027-01-08", [
    "[ ]  Pip the otter  trout",
    "[ ]  Pip the otter  clams",
    "[ ]  Pip the otter  ice block  (Sunday exception)",
    "[ ]  Pip the otter  herring",
    "  Pip the otter  FAST: serve nothing",
    "[ ]  Pip the otter  clams",
    "[ ]  Pip the otter  smelt",
    "  Pip the otter  FAST: serve nothing",
    "[ ]  Pip the otter  eel",
    "[ ]  Pip the otter  shrimp  (Sunday exception)",
    "[ ]  Pip the otter  crab",
  ])
}

test "an exception that keeps some of its weekdays carries on" with scenarios {
  diet = """
    animal Asha the lion
      start 2027-01-04
      feed [beef, horse, goat]
      on Fri to Sun feed [rabbit, quail, shank, rat]
      fast on Monday
      from 2027-01-18 usual on Sat
      from 2027-01-11 on Saturday feed [ribs, liver]
      from 2027-01-11 usual on Monday
    """
  expect_rows(diet, "2027-01-14", [
    "[ ]  Asha the lion  beef",
    "[ ]  Asha the lion  rat  (Friday exception)",
    "[ ]  Asha the lion  ribs  (Saturday exception)",
    "[ ]  Asha the lion  rabbit  (Sunday exception)",
    "[ ]  Asha the lion  horse",
    "[ ]  Asha the lion  goat",
    "[ ]  Asha the lion  beef",
    "[ ]  Asha the lion  horse",
    "[ ]  Asha the lion  quail  (Friday exception)",
    "[ ]  Asha the lion  goat",
    "[ ]  Asha the lion  shank  (Sunday exception)",
  ])
}

test "a change that clashes or precedes the start prints no sheet" with scenarios {
  expect_rejected_at(
    6,
    "feed hay\nfrom 2027-02-01 fast on Mon to Wed\nfrom 2027-02-02 on Tuesday feed figs\n"
      + "from 2027-02-01 usual on Tuesday",
    "conflicts with line 4",
  )
  expect_rejected_at(4, "feed hay\nfrom 2027-01-03 feed bran", "conflicts with line 2")
}

test "a special meal beats a weekday's rule, but not a dated fast" with scenarios {
  diet = """
    animal Bo the bear
      start 2027-01-04
      feed [apples, carrots, salmon]
      on Wednesday feed [honey, nuts]
      fast on Thursday
      on 2027-01-11, 2027-01-06 to 2027-01-09, 2027-01-07 feed [mince, [porridge, soft fish]]
      fast on 2027-01-08
    """
  expect_rows(diet, "2027-01-05", [
    "[ ]  Bo the bear  carrots",
    "[ ]  Bo the bear  mince  (special meal)",
    "[ ]  Bo the bear  porridge  (special meal)",
    "  Bo the bear  FAST: serve nothing",
    "[ ]  Bo the bear  mince  (special meal)",
    "[ ]  Bo the bear  salmon",
    "[ ]  Bo the bear  soft fish  (special meal)",
    "[ ]  Bo the bear  apples",
    "[ ]  Bo the bear  honey  (Wednesday exception)",
    "  Bo the bear  FAST: serve nothing",
  ])
}

test "nothing takes effect after the end, and a change restarts a menu that reads the same"
    with scenarios {
  diet = """
    animal Kit the fox
      end 2027-01-07
      start 2027-01-04
      feed [end cuts, from the freezer, usual mix]
      fast on 2027-01-08
      on 2027-01-09 feed egg

    animal Tam the tapir
      start 2027-01-04
      feed hay
      FROM 2027-01-04 feed [bran, figs]
      from 2027-01-07 feed [bran, figs]
    """
  expect_rows(diet, "2027-01-04", [
    "[ ]  Kit the fox    end cuts\n[ ]  Tam the tapir  bran",
    "[ ]  Kit the fox    from the freezer\n[ ]  Tam the tapir  figs",
    "[ ]  Kit the fox    usual mix\n[ ]  Tam the tapir  bran",
    "[ ]  Kit the fox    end cuts\n[ ]  Tam the tapir  bran",
    "     Kit the fox    (diet ended 2027-01-07)\n[ ]  Tam the tapir  figs",
    "     Kit the fox    (diet ended 2027-01-07)\n[ ]  Tam the tapir  bran",
  ])
}

test "special meals that share a date print no sheet" with scenarios {
  expect_rejected_at(
    6,
    "feed hay\non 2027-02-01 to 2027-02-07 feed mash\non 2027-02-08 feed figs\n"
      + "on 2027-01-20, 2027-02-07 feed cake",
    "conflicts with line 4",
  )
}

test "a daily supplement goes with every meal, and never without one" with scenarios {
  diet = """
    animal Pip
      add zinc
      start 2027-01-04
      feed [add water to pellets, hay]
      on Tuesday feed shrimp
      fast on Wednesday, Thursday, 2027-01-08
      on 2027-01-07 feed mince
      ADD "vitamins A, D"  # from the vet
      end 2027-01-09
    """
  expect_rows(diet, "2027-01-03", [
    "  Pip  (diet starts 2027-01-04)",
    "[ ]  Pip  add water to pellets  + zinc  + vitamins A, D",
    "[ ]  Pip  shrimp  (Tuesday exception)  + zinc  + vitamins A, D",
    "  Pip  FAST: serve nothing",
    "[ ]  Pip  mince  (special meal)  + zinc  + vitamins A, D",
    "  Pip  FAST: serve nothing",
    "[ ]  Pip  hay  + zinc  + vitamins A, D",
    "  Pip  (diet ended 2027-01-09)",
  ])
}

test "a supplement on weekdays comes after the note, and only for its own animal" with scenarios {
  diet = """
    animal Pip
      start 2027-01-04
      add 1 thiamine tablet
      feed [[herring, smelt], clams]
      on Friday feed shrimp
      on Tue, Friday add 5 g calcium

    animal Asha
      start 2027-01-04
      feed [beef, horse]
    """
  expect_rows(diet, "2027-01-07", [
    "[ ]  Pip   clams  + 1 thiamine tablet\n[ ]  Asha  horse",
    "[ ]  Pip   shrimp  (Friday exception)  + 1 thiamine tablet  + 5 g calcium\n[ ]  Asha  beef",
    "[ ]  Pip   herring  + 1 thiamine tablet\n[ ]  Asha  horse",
  ])
}

test "a supplement on dates runs through special meals and changes" with scenarios {
  diet = """
    animal Pip
      start 2027-01-04
      feed [herring, smelt]
      on 2027-01-05 to 2027-01-07, 2027-01-06 add probiotic paste
      on 2027-01-06 feed mince
      from 2027-01-07 feed [trout, clams]
    """
  expect_rows(diet, "2027-01-04", [
    "[ ]  Pip  herring",
    "[ ]  Pip  smelt  + probiotic paste",
    "[ ]  Pip  mince  (special meal)  + probiotic paste",
    "[ ]  Pip  trout  + probiotic paste",
    "[ ]  Pip  clams",
  ])
}

test "each line of supplements shows once, in the order of the lines" with scenarios {
  diet = """
    animal Pip
      start 2027-01-04
      feed [add water to pellets, hay]
      on Mon, Sun to Mon add zinc
      ADD "vitamins A, D"  # from the vet
      add zinc
    """
  expect_rows(diet, "2027-01-04", [
    "[ ]  Pip  add water to pellets  + zinc  + vitamins A, D  + zinc",
    "[ ]  Pip  hay  + vitamins A, D  + zinc",
  ])
}

test "a supplement that names a fasting day doesn't lift the fast" with scenarios {
  fast = each("Monday", "2027-01-04")
  days = each("Monday", "2027-01-04")
  expect_rows(
    "animal Pip\nstart 2027-01-04\nfeed [hay, bran]\nfast on {fast}\non {days} add zinc",
    "2027-01-04",
    ["  Pip  FAST: serve nothing  (not given: zinc)", "[ ]  Pip  hay"],
  )
}

test "a supplement before the start prints no sheet" with scenarios {
  expect_rejected_at(
    4,
    "feed herring\non 2027-01-02 to 2027-01-06 add zinc",
    "conflicts with line 2: Tam has a supplement before the diet starts",
  )
}

test "a fast's row says which doses weren't given" with scenarios {
  diet = """
    animal Asha
      start 2027-01-04
      feed [beef, horse]
      fast on Monday, Thursday
      fast on 2027-01-06
      on 2027-01-07 feed mince
      add thiamine
      on Mon, Thu add calcium
      on 2027-01-04 to 2027-01-11, 2027-01-06 add antibiotic
      fast on 2027-01-08
      end 2027-01-07

    animal Pip
      start 2027-01-04
      feed herring
    """
  pip = "\n[ ]  Pip   herring"
  expect_rows(diet, "2027-01-04", [
    "     Asha  FAST: serve nothing  (not given: calcium)  (not given: antibiotic){pip}",
    "[ ]  Asha  beef  + thiamine  + antibiotic{pip}",
    "     Asha  FAST: serve nothing  (not given: antibiotic){pip}",
    "[ ]  Asha  mince  (special meal)  + thiamine  + calcium  + antibiotic{pip}",
    "     Asha  (diet ended 2027-01-07){pip}",
  ])
}
