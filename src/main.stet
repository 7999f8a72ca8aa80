// rations FILE [--from DATE] [--to DATE]
import cli
import io
import system
import time { Date }
import zone
import ./diet { Diet }
import ./diet_file
import ./sheet

const bad_diet_code: u8 = 1
const bad_usage_code: u8 = 2
const lost_output_code: u8 = 3

// Prints the daily kitchen sheets for the diets in FILE.
data Options {
  file: cli.File,
  from: Date?,  // the first date, such as 2027-01-31 (default: today)
  to: Date?,    // the last date (default: the first date)
}

Options is cli.Cli { file as "FILE", from as "--from DATE", to as "--to DATE" }

fn today() -> Date { zone.local(system.time_zone()).to_local(Clock.now()).date }

fn print_sheets(diets: [Diet], first: Date, last: Date) {
  io.with_stdout(add => {
    for day in first.day_number()..=last.day_number() {
      if day > first.day_number() { add("\n") }
      add(sheet.kitchen_sheet(diets, Date.from_day_number(day)))
    }
  })
}

fn main() -> u8 {
  options = cli.read<Options>("rations") catch e { return cli.report(e) }
  first = (options.from else today()) catch e { return io.report(bad_usage_code, "rations: {e}") }
  last = options.to else first
  if last < first {
    return cli.report(cli.invalid("rations", "--to {last} is before the first date, {first}"))
  }

  bytes = io.read(options.file.path()) catch e { return io.report(bad_usage_code, "rations: {e}") }
  diets = diet_file.read_diets(bytes) catch rejected {
    for problem in rejected.problems {
      io.print_error("{options.file.text()}:{problem.line}: {problem.message}")
    }

    return bad_diet_code
  }

  print_sheets(diets, first, last) catch e {
    return io.report(lost_output_code, "rations: the sheets are incomplete: {e}")
  }

  0
}
