// These tests run the real main on a simulated machine.
import server/scenarios { CommandResult, run_command, start_command }

const zoo = """
  animal Pip the otter
    start 2027-01-04
    feed [[herring, smelt, trout], clams]
  animal Zoë
    start 2027-01-05
    feed 2 kg hay
  """

fn with_file(text: Str, scene: fn()) {
  scenarios.run(main, autostart: false, files: [("zoo", text)], scene)
}

test "there's a sheet for each date in the range" with scenarios {
  sheets = """
    Kitchen sheet for Monday 2027-01-04
    ===================================
    [ ]  Pip the otter  herring
         Zoë            (diet starts 2027-01-05)

    Kitchen sheet for Tuesday 2027-01-05
    ====================================
    [ ]  Pip the otter  clams
    [ ]  Zoë            2 kg hay

    """
  with_file(zoo, () => {
    expect run_command("zoo --from 2027-01-04 --to 2027-01-05") == CommandResult { stdout: sheets }
  })
}

test "a sheet points out fasts and exceptions" with scenarios {
  sheets = """
    Kitchen sheet for Saturday 2027-01-09
    =====================================
    [ ]  Pip the otter  clams
         Zoë            FAST: serve nothing

    Kitchen sheet for Sunday 2027-01-10
    ===================================
    [ ]  Pip the otter  herring
    [ ]  Zoë            ice block  (Sunday exception)

    """
  with_file("{zoo}\nfast on Saturday\non Sunday feed ice block", () => {
    expect run_command("zoo --from 2027-01-09 --to 2027-01-10") == CommandResult { stdout: sheets }
  })
}

test "the range begins today, and is one day long, unless it's given" with scenarios {
  with_file(zoo, () => {
    now = time.date(Clock.now())
    expect run_command("zoo") == run_command("zoo --from {now} --to {now}")
    expect run_command("zoo --from 2027-02-01")
      == run_command("zoo --from 2027-02-01 --to 2027-02-01")
  })
}

test "a rejected file prints its problems, and no sheet" with scenarios {
  stderr = """
    zoo:7: conflicts with line 6: Zoë has two `feed` lines
    zoo:8: Bo has no `start` line

    """
  with_file("{zoo}\nfeed oats\nanimal Bo\nfeed hay", () => {
    expect run_command("zoo --from 2027-01-04") == CommandResult { exit_code: 1, stderr }
  })
}

test "a wrong command line or a missing file exits with 2" with scenarios {
  with_file(zoo, () => {
    expect run_command("x")
      == CommandResult { exit_code: 2, stderr: "rations: \"x\": no such file or folder\n" }
    backwards = run_command("zoo --from 2027-01-05 --to 2027-01-04")
    expect backwards.exit_code == 2 and backwards.stdout == ""
    expect backwards.stderr.contains("--to 2027-01-04 is before the first date, 2027-01-05")
    expect run_command("zoo --from 2027-02-29").exit_code == 2
    expect run_command("--help").stdout.contains("usage")
  })
}

test "a reader that goes away ends the tool with 141" with scenarios {
  with_file(zoo, () => {
    process = start_command("zoo")
    process.close_output()
    expect process.wait_for_exit(1m) == 141
  })
}
