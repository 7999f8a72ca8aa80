fn problem_in(bytes: [u8]) -> Text {
  _ = parse(bytes) catch Problem(problem) { return "{problem.line}: {problem.message}" }
  "no problem"
}

const new_year = Date { year: 2027, month: 1, day: 1 }

test "statements belong to the animal above them, and keep their lines" {
  text = "# Zoo\nanimal Pip  the otter\n  feed [\n clams\n ]\n\n  START 2027-01-01 # moved\nanimal \"Lion, old\""
  pip = Section {
    line: 2,
    name: "Pip the otter",
    statements: [
      Statement { line: 3, rule: :standing(none, :feed(:rotation([:meal("clams")]))) },
      Statement { line: 7, rule: :start(new_year) },
    ],
  }

  expect parse(text) == [pip, Section { line: 8, name: "Lion, old" }]
}

test "a file from Windows or a word processor reads the same" {
  expect parse("\u{feff}animal Pip\r\n\u{a0}feed\u{a0}clams\r\n") == parse("animal Pip\nfeed clams")
}

test "what isn't plain text is rejected" {
  expect problem_in(concat(["animal Pip\nfeed cr", [0xe8], "me"]))
    == "2: this line isn't UTF-8 text"
  expect problem_in("animal Pip\n# hay\rfeed clams") == "2: remove the hidden character U+000D"
  expect problem_in("animal Pip\u{2028}feed clams") == "1: remove the hidden character U+2028"
}

test "an invisible character can't be a meal, or turn a comment, a rule or a number into meals" {
  menu = each(
    "[hay, oats,\u{200b}]",
    "[hay, \u{200b}# no oats, bran\n]",
    "[hay, \u{200b}fast on Monday]",
    "[1\u{200b},5 kg fish]",
  )
  expect problem_in("animal Pip\nfeed {menu}") == "2: remove the hidden character U+200B"
}

test "a malformed statement is rejected" {
  expect problem_in("\nfeed clams") == "2: expected an `animal` line before this"
  expect problem_in(each("otter Pip", "]", "#note"))
    == "1: expected `animal`, `start`, `feed`, `add`, `on`, `fast`, `from` or `end`"
  expect problem_in("animal # Pip") == "1: expected the animal's name"
  expect problem_in("animal Lion, old") == "1: put the whole name in quotes"
  expect problem_in("animal Pip\n{each("start", "end")} {each("", "2027-02-29", "1/2/2027")}")
    == "2: expected a real date, such as 2027-01-31"
  expect problem_in("animal Pip\n{each("start 2027-01-01 noon", "feed [a]]", "feed a [b]")}")
    == "2: expected the end of the line"
  expect problem_in("animal Pip\nfeed herring, smelt")
    == "2: put a rotation in [ ], or a meal with a comma in quotes"
}

fn rules_in(line: Str) -> List<Rule> {
  parse("animal Pip\n{line}")[0].statements.map(statement => statement.rule)
}

test "a weekday rule takes a list of weekdays and ranges" {
  var weekdays = Weekdays.empty()
  for day in [Weekday.monday, :wednesday, :saturday, :sunday] { weekdays.add(day) }
  expect rules_in("Fast On wed, Saturday to MON") == [:standing(none, :fast(weekdays))]
  expect rules_in("on Mon,Wed,Sat,Sun feed[ice]")
    == [:standing(none, :exception(weekdays, :rotation([:meal("ice")])))]
}

test "a malformed weekday rule is rejected" {
  expect problem_in(
    "animal Pip\n{each("fast on", "fast on Mon,", "on Mon to feed a", "on Mo feed a")}"
  ) == "2: expected a weekday, such as Monday or Mon"
  expect problem_in("animal Pip\nfast Monday") == "2: expected `on`, as in `fast on Monday`"
  expect problem_in("animal Pip\non Mon ice")
    == "2: expected `feed` or `add`, as in `on Sunday feed ice block`"
  expect problem_in("animal Pip\nfast on Mon Tue") == "2: expected the end of the line"
}

test "a fast takes dates and ranges of dates, beside weekdays" {
  day = new_year.day_number()
  var weekdays = Weekdays.empty()
  weekdays.add(:monday)
  dates: List<DateRange> = [
    DateRange { first: day, last: day },
    DateRange { first: day + 2, last: day + 31 },
  ]
  expect rules_in("fast on 2027-01-01, Mon, 2027-01-03 to 2027-02-01")
    == [:standing(none, :fast(weekdays)), :dated_fast(dates)]
}

test "misused dates are rejected" {
  expect problem_in("animal Pip\nfast on 2027-01-03 to 2027-01-02")
    == "2: 2027-01-03 to 2027-01-02 ends before it begins"
  expect problem_in("animal Pip\nfast on 2027-01-03 to Friday")
    == "2: expected a real date, such as 2027-01-31"
  expect problem_in("animal Pip\non {each("Mon, 2027-01-03", "2027-01-03, Mon")} feed cake")
    == "2: put dates and weekdays on separate `on` lines"
  expect problem_in("animal Pip\non 2027-01-03 cake")
    == "2: expected `feed` or `add`, as in `on 2027-01-20 feed mince`"
}

test "a malformed change is rejected" {
  expect problem_in("animal Pip\nfrom {each("feed hay", "Monday feed hay", "2027-02-30 feed hay")}")
    == "2: expected a real date, such as 2027-01-31"
  from = "animal Pip\nfrom 2027-02-01"
  expect problem_in("{from} {each("", "hay", "end 2027-03-01", "to 2027-03-01 feed hay")}")
    == "2: expected `feed`, `on`, `fast` or `usual` after the date"
  expect problem_in("{from} usual Monday")
    == "2: expected `on`, as in `from 2027-02-01 usual on Monday`"
  expect problem_in("{from} fast") == "2: expected `on`, as in `from 2027-02-01 fast on Monday`"
  expect problem_in("{from} on Mon hay")
    == "2: expected `feed`, as in `from 2027-02-01 on Sunday feed ice block`"
  expect problem_in("{from} usual on Mon feed hay") == "2: expected the end of the line"
  expect problem_in("animal Pip\nUsual on Monday")
    == "2: `usual` needs a date, as in `from 2027-04-01 usual on Monday`"
}

test "a change takes no dates after `on`" {
  days = each("2027-02-02", "Mon, 2027-02-02 to 2027-02-03")
  change = each("on {days} feed hay", "fast on {days}", "usual on {days}")
  expect problem_in("animal Pip\nfrom 2027-02-01 {change}")
    == "2: after `on`, a change takes only weekdays"
}

test "a supplement is one item" {
  expect problem_in("animal Pip\nadd {each("", "# zinc", "\nzinc")}") == "2: expected a supplement"
  expect problem_in("animal Pip\nadd{each(" [zinc]", "[zinc, iron]", " [\nzinc\n]")}")
    == "2: a supplement is one item, and can't be a rotation"
  expect problem_in("animal Pip\nadd {each("zinc", "\"zinc\"")}, iron")
    == "2: put each supplement on its own line, or one with a comma in quotes"
  expect problem_in("animal Pip\nadd {each("zinc [5 g]", "\"zinc\" paste")}")
    == "2: expected the end of the line"
  expect problem_in("animal Pip\nadd Feed lime")
    == "2: a supplement that begins with `feed` needs quotes"
  expect problem_in("add zinc") == "1: expected an `animal` line before this"
}

test "a supplement's schedule is shown only the forms that `add` has" {
  (text, dated) = each(
    ("zinc on Monday", ""),
    ("on Monday zinc", ""),
    ("zinc on 2027-01-08", " or `on 2027-01-08 add ...`"),
    ("zinc from 2027-01-08", " or `on 2027-01-08 to DATE add ...`"),
    ("zinc end 2027-01-08", " or `on DATE to 2027-01-08 add ...`"),
  )
  form = "`on Sunday add ...`{dated}"
  expect problem_in("animal Pip\nadd {text}")
    == "2: a schedule is written as {form}, and quotes keep this text as a supplement"
}

test "a supplement can't be a change" {
  expect problem_in("animal Pip\nfrom 2027-02-01 add zinc")
    == "2: expected `feed`, `on`, `fast` or `usual` after the date"
  expect problem_in("animal Pip\nfrom 2027-02-01 on Mon add zinc")
    == "2: expected `feed`, as in `from 2027-02-01 on Sunday feed ice block`"
}

test "a supplement's weekdays and dates are never mixed" {
  expect problem_in("animal Pip\non {each("Mon, 2027-01-03", "2027-01-03, Mon")} add zinc")
    == "2: put dates and weekdays on separate `on` lines"
}
