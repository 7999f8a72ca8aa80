// rations FILE [--from DATE] [--to DATE]
import cli
import io
import system
import time { Date }
import zone
import ./diet { Diet }
import ./diet_file
import ./sheet

const bad_diet_code: u8 = 1
const bad_usage_code: u8 = 2
const lost_output_code: u8 = 3

// Prints the daily kitchen sheets for the diets in FILE.
data Options {
  file: cli.File,
  from: Date?,  // the first date, such as 2027-01-31 (default: today)
  to: Date?,    // the last date (default: the first date)
}

Options is cli.Cli { file as "FILE", from as "--from DATE", to as "--to DATE" }

fn today() -> Date { zone.local(system.time_zone()).to_local(Clock.now()).date }

// A date's sheet, after the blank line that parts it from the one before.
fn page(diets: [Diet], date: Date, is_first: Bool) -> Text {
  claim result == (if is_first { "" } else { "\n" }) + sheet.kitchen_sheet(diets, date)

  text = sheet.kitchen_sheet(diets, date)
  if is_first { text } else { "\n{text}" }
}

fn print_sheets(diets: [Diet], first: Date, last: Date) {
  // Each date's sheet is printed once, in order, and the range decides only where blank lines go.
  claim if succeeds {
    io.printed() == range_list(first.day_number(), last.day_number() + 1)
      .flat_map(day => page(diets, time.date_of_epoch_day(day), day == first.day_number()).bytes)
  }

  io.with_stdout(add => {
    for day in first.day_number()..last.day_number() + 1 {
      add(page(diets, Date.from_day_number(day), day == first.day_number()))
    }
  })
}

fn main() -> u8 {
  // Sheets are printed just when the file is accepted, for its diets and the dates asked for.
  claim before print_sheets(printed, _, _) {
    any diet_file.read_diets(_) returned accepted { printed == accepted }
  }

  claim before print_sheets(_, from, to) {
    any cli.read<Options>(_, _, _, _, _) returned asked {
      (asked.from is none or asked.from == from) and to == (asked.to else from)
    }
  }

  claim after diet_file.read_diets(_) returned _ { print_sheets called }
  claim if diet_file.read_diets failed _ { result == 1 and print_sheets never called }
  claim never uses Stdout except [print_sheets, cli.read, cli.report]

  // A range that's given in order isn't refused, and all that's read of the file is parsed.
  claim cli.read<Options> called
  claim after cli.read<Options>(_, _, _, _, _) returned asked {
    if asked.from is some(from) and from <= (asked.to else from) { io.read called }
  }

  claim after io.read(_, _) returned _ { diet_file.read_diets called }
  claim before diet_file.read_diets(parsed) {
    any io.read(_, _) returned contents { parsed == contents }
  }

  // No sheet is printed twice, and none is missing after an exit with 0, unless it's for --help.
  claim print_sheets.calls.size <= 1
  claim if result == 0 { cli.read<Options> failed _ or print_sheets returned _ }

  options = cli.read<Options>("rations") catch e { return cli.report(e) }
  first = (options.from else today()) catch e { return io.report(bad_usage_code, "rations: {e}") }
  last = options.to else first
  if last < first {
    return cli.report(cli.invalid("rations", "--to {last} is before the first date, {first}"))
  }

  bytes = io.read(options.file.path()) catch e { return io.report(bad_usage_code, "rations: {e}") }
  diets = diet_file.read_diets(bytes) catch rejected {
    for problem in rejected.problems {
      io.print_error("{options.file.text()}:{problem.line}: {problem.message}")
    }

    return bad_diet_code
  }

  print_sheets(diets, first, last) catch e {
    return io.report(lost_output_code, "rations: the sheets are incomplete: {e}")
  }

  0
}
