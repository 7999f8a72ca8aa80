fn problem_in(bytes: [u8]) -> Text {
  _ = parse(bytes) catch Problem(problem) { return "{problem.line}: {problem.message}" }
  "no problem"
}

const new_year = Date { year: 2027, month: 1, day: 1 }

test "statements belong to the animal above them, and keep their lines" {
  text = "# Zoo\nanimal Pip  the otter\n  feed [\n clams\n ]\n\n  START 2027-01-01 # moved\nanimal \"Lion, old\""
  pip = Section {
    line: 2,
    name: "Pip the otter",
    statements: [
      Statement { line: 3, rule: :feed(:rotation([:meal("clams")])) },
      Statement { line: 7, rule: :start(new_year) },
    ],
  }

  expect parse(text) == [pip, Section { line: 8, name: "Lion, old" }]
}

test "a file from Windows or a word processor reads the same" {
  expect parse("\u{feff}animal Pip\r\n\u{a0}feed\u{a0}clams\r\n") == parse("animal Pip\nfeed clams")
}

test "what isn't plain text is rejected" {
  expect problem_in(concat(["animal Pip\nfeed cr", [0xe8], "me"]))
    == "2: this line isn't UTF-8 text"
  expect problem_in("animal Pip\n# hay\rfeed clams") == "2: remove the hidden character U+000D"
  expect problem_in("animal Pip\u{2028}feed clams") == "1: remove the hidden character U+2028"
}

test "a malformed statement is rejected" {
  expect problem_in("\nfeed clams") == "2: expected an `animal` line before this"
  expect problem_in(each("otter Pip", "]", "#note")) == "1: expected `animal`, `start` or `feed`"
  expect problem_in("animal # Pip") == "1: expected the animal's name"
  expect problem_in("animal Lion, old") == "1: put the whole name in quotes"
  expect problem_in("animal Pip\nstart {each("", "2027-02-29", "1/2/2027")}")
    == "2: expected a real date, such as 2027-01-31"
  expect problem_in("animal Pip\n{each("start 2027-01-01 noon", "feed [a]]", "feed a [b]")}")
    == "2: expected the end of the line"
  expect problem_in("animal Pip\nfeed herring, smelt")
    == "2: put a rotation in [ ], or a meal with a comma in quotes"
}
