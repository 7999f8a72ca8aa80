// These tests run the real main on a simulated machine. The tests of each feature use the helpers
// here to do the same.
import server/scenarios { CommandResult, run_command, start_command }
import ./model { Offset, Plan, date_at, weekday_names }

pub const zoo = """
  animal Pip the otter
    start 2027-01-04
    feed [[herring, smelt, trout], clams]
  animal Zoë
    start 2027-01-05
    feed 2 kg hay
  """

pub fn with_file(text: Str, scene: fn()) {
  scenarios.run(main, autostart: false, files: [("zoo", text)], scene)
}

// Expects the command to print a sheet with each of these bodies, from a date such as "2027-01-04".
pub fn expect_rows(diet: Str, from: Str, bodies: [Str]) {
  first = time.Date.parse(from) else panic("that's not a date")
  var sheets = List<Text>(), last = first
  for offset, body in bodies {
    last = time.Date.from_day_number(first.day_number() + offset)
    title = "Kitchen sheet for {weekday_names[last.weekday() - 1]} {last}"
    sheets.push("{title}\n{"=".repeat(title.size)}\n{body}\n")
  }

  with_file(diet, () => {
    expect run_command("zoo --from {first} --to {last}")
      == CommandResult { stdout: sheets.join("\n") }
  })
}

// Expects a rotation, as it's typed, to serve these meals on one day after another.
pub fn expect_rotation(name: Str, typed: Str, meals: [Str]) {
  diet = "animal {name}\nstart 2027-01-04\nfeed [{typed}]  # on Sunday (see the vet\n"
  rows = meals.map(meal => "[ ]  {name}  {meal}")
  expect_rows(diet, "2027-01-04", rows.map(row => row[..]))
}

// Expects the command to reject these rules, which begin at line 3 of Tam's diet.
pub fn expect_rejected_at(line: Int, rules: Str, reason: Str = "") {
  with_file("animal Tam\nstart 2027-01-04\n{rules}\n", () => {
    run = run_command("zoo --from 2027-01-04 --to 2027-01-06")
    expect run.stdout == ""
    expect run.exit_code == 1 and run.stderr.starts_with("zoo:{line}: {reason}")
  })
}

// Sheets

test "there's a sheet for each date in the range" with scenarios {
  sheets = """
    Kitchen sheet for Monday 2027-01-04
    ===================================
    [ ]  Pip the otter  herring
         Zoë            (diet starts 2027-01-05)

    Kitchen sheet for Tuesday 2027-01-05
    ====================================
    [ ]  Pip the otter  clams
    [ ]  Zoë            2 kg hay

    """
  with_file(zoo, () => {
    expect run_command("zoo --from 2027-01-04 --to 2027-01-05") == CommandResult { stdout: sheets }
  })
}

test "a sheet points out fasts and exceptions" with scenarios {
  sheets = """
    Kitchen sheet for Saturday 2027-01-09
    =====================================
    [ ]  Pip the otter  clams
         Zoë            FAST: serve nothing

    Kitchen sheet for Sunday 2027-01-10
    ===================================
    [ ]  Pip the otter  herring
    [ ]  Zoë            ice block  (Sunday exception)

    """
  with_file("{zoo}\nfast on Saturday\non Sunday feed ice block", () => {
    expect run_command("zoo --from 2027-01-09 --to 2027-01-10") == CommandResult { stdout: sheets }
  })
}

test "a file from Windows, with ## comments, is printed across a leap day" with scenarios {
  diet = """
    \u{feff}## Otters
    animal Pip
      start 2028-02-27
      feed [[herring, smelt], clams] ## no crab, ever

    animal Kit
      start 2028-02-29
      feed [mince, egg]

    """
  sheets = """
    Kitchen sheet for Monday 2028-02-28
    ===================================
    [ ]  Pip  clams
         Kit  (diet starts 2028-02-29)

    Kitchen sheet for Tuesday 2028-02-29
    ====================================
    [ ]  Pip  smelt
    [ ]  Kit  mince

    Kitchen sheet for Wednesday 2028-03-01
    ======================================
    [ ]  Pip  clams
    [ ]  Kit  egg

    """
  with_file(diet.replace("\n", "\r\n"), () => {
    expect run_command("zoo --from 2028-02-28 --to 2028-03-01") == CommandResult { stdout: sheets }
  })
}

test "a tab in quotes is a space on the sheet" with scenarios {
  with_file("animal \"Lion,\told\"\nstart 2027-01-04\nfeed \"1,5\tkg beef\"", () => {
    expect run_command("zoo --from 2027-01-04").stdout.lines()[2] == "[ ]  Lion, old  1,5 kg beef"
  })
}

test "every rotation has kept its place ten years after the start" with scenarios {
  diet = """
    animal Pip
      start 2027-01-04
      feed [[[herring, sprat], smelt, trout], clams]
      on Sunday feed [ice, egg, shrimp]
      fast on Monday
    """
  expect_rows(diet, "2037-01-02", [
    "[ ]  Pip  trout",
    "[ ]  Pip  clams",
    "[ ]  Pip  shrimp  (Sunday exception)",
    "  Pip  FAST: serve nothing",
    "[ ]  Pip  sprat",
    "[ ]  Pip  clams",
  ])
}

test "any range prints what a keeper with bookmarks would serve" (
  plan: Plan,
  first: Offset,
  days: Offset,
) with scenarios {
  expected = plan.sheets(120)
  with_file(plan.file(), () => {
    expect run_command("zoo --from {date_at(0)} --to {date_at(120)}")
      == CommandResult { stdout: expected.join("\n") }
    expect run_command("zoo --from {date_at(first * 2)} --to {date_at(first * 2 + days)}")
      == CommandResult { stdout: expected[first * 2..=first * 2 + days].join("\n") }
  })
}

// Rejected files

test "a rejected file prints its problems, and no sheet" with scenarios {
  stderr = """
    zoo:7: conflicts with line 6: Zoë has two `feed` lines
    zoo:8: Bo has no `start` line

    """
  with_file("{zoo}\nfeed oats\nanimal Bo\nfeed hay", () => {
    expect run_command("zoo --from 2027-01-04") == CommandResult { exit_code: 1, stderr }
  })
}

test "a second diet, a missing start or two rules for a weekday prints no sheet" with scenarios {
  pip = "animal Pip\nstart 2027-01-04\nfeed herring\n"
  (diet, problem) = each(
    (
      "{pip}animal PIP\nstart 2027-01-04\nfeed clams",
      "4: conflicts with line 1: PIP has two diets",
    ),
    (pip.replace("start 2027-01-04\n", ""), "1: Pip has no `start` line"),
    (
      "{pip}on Sat to Mon feed ice\nfast on Sunday",
      "5: conflicts with line 4: Pip has two rules for Sunday",
    ),
  )
  with_file(diet, () => {
    expect run_command("zoo --from 2027-01-04")
      == CommandResult { exit_code: 1, stderr: "zoo:{problem}\n" }
  })
}

// The command line and its output

test "the range begins today, and is one day long, unless it's given" with scenarios {
  with_file(zoo, () => {
    now = time.date(Clock.now())
    expect run_command("zoo") == run_command("zoo --from {now} --to {now}")
    expect run_command("zoo --from 2027-02-01")
      == run_command("zoo --from 2027-02-01 --to 2027-02-01")
  })
}

test "a wrong command line or a missing file exits with 2" with scenarios {
  with_file(zoo, () => {
    expect run_command("x")
      == CommandResult { exit_code: 2, stderr: "rations: \"x\": no such file or folder\n" }
    backwards = run_command("zoo --from 2027-01-05 --to 2027-01-04")
    expect backwards.exit_code == 2 and backwards.stdout == ""
    expect backwards.stderr.contains("--to 2027-01-04 is before the first date, 2027-01-05")
    expect run_command("zoo --from 2027-02-29").exit_code == 2
    expect run_command("--help").stdout.contains("usage")
  })
}

test "a reader that goes away ends the tool with 141" with scenarios {
  with_file(zoo, () => {
    process = start_command("zoo")
    process.close_output()
    expect process.wait_for_exit(1m) == 141
  })
}
