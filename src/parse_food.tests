fn parsed(text: Str) -> Menu {
  var input = Source.new(text)
  menu = read_menu(edit input)
  expect input.is_at_line_end()
  menu
}

fn problem_in(text: Str) -> Text {
  _ = parsed(text) catch Problem(problem) { return "{problem.line}: {problem.message}" }
  "no problem"
}

fn written(menu: Menu) -> Text {
  match menu {
    :meal(meal) => "<{meal}>"
    :rotation(entries) => "[{entries.map(entry => written(entry)).join(" ")}]"
  }
}

test "a meal is its words" {
  expect written(parsed("  300 g \t herring + 1/2 crème brûlée "))
    == "<300 g herring + 1/2 crème brûlée>"
  expect written(parsed(`2" cubes`)) == `<2" cubes>`
}

test "quotes let a meal hold commas, brackets and keywords" {
  expect written(parsed(`["1,5 kg [raw] # fish", "animal crackers"]`))
    == "[<1,5 kg [raw] # fish> <animal crackers>]"
}

test "rotations nest, and may span lines" {
  expect written(parsed("[[a, b],c]")) == "[[<a> <b>] <c>]"
  expect written(parsed("[ # fish\r\n  [a, b], # or, ]\r\n\r\n  c,\r\n]")) == "[[<a> <b>] <c>]"
}

test "a # that touches a word is part of the meal" {
  expect written(parsed("2# pellet #5 # a comment")) == "<2# pellet #5>"
  expect written(parsed("hay ### a comment")) == "<hay>"
  expect problem_in("[hay,\n#5 pellet\n]")
    == "2: put a space after # for a comment, or put the meal in quotes"
}

test "a comment may follow a comma, a bracket or a quote directly" {
  expect written(parsed("[# a, b\nhay,# c, d\n\"oats\"#\n]")) == "[<hay> <oats>]"
}

test "any kind of space after a # begins a comment" {
  space = each(" ", "\t", "\u{a0}", "\u{3000}")
  expect written(parsed("[hay #{space}no oats, bran\n]")) == "[<hay>]"
}

test "a missing meal is rejected" {
  expect problem_in(each("", "[]", "[a,,b]", "[,]", "[a, []]", "\nhay")) == "1: expected a meal"
  expect problem_in(`" "`) == "1: there's nothing in these quotes"
}

test "missing punctuation is rejected" {
  expect problem_in("[a,\n[b, c]\n") == "1: this [ isn't closed"
  expect problem_in("[a,\nb\nc]") == "2: expected a comma, or a ] for the [ on line 1"
  expect problem_in("[fish [a, b]]") == "1: expected a comma, or a ] for the [ on line 1"
  expect problem_in("[\"a\nb\"]") == "1: this quote isn't closed"
}

test "a number with a comma isn't split into two meals" {
  expect problem_in(each("[1,5 kg fish]", "[hay, 1,000 g fish]"))
    == "1: a comma between digits is unclear: put a space after it, or use quotes"
  expect written(parsed("[mix 1, 5 kg fish]")) == "[<mix 1> <5 kg fish>]"
}

test "a number in another script isn't split into two meals" {
  expect problem_in(each("[١,٥ kg fish]", "[hay, １,０００ g fish]"))
    == "1: a comma between digits is unclear: put a space after it, or use quotes"
}

test "a rule isn't taken for a meal" {
  expect problem_in("Fast") == "1: a meal that begins with `fast` needs quotes"
  expect problem_in("[a,\nfast on Monday,\nb]")
    == "2: a meal that begins with `fast` needs quotes, and a rule can't be inside the [ on line 1"
}

test "a meal that begins with a schedule gets the schedule's message" {
  message = "a schedule is written as `on Sunday feed ...`, and quotes keep this text as a meal"
  expect problem_in("on Sunday 1 rat") == "1: {message}"
  expect problem_in("ON 2027-01-08: cake") == "1: {message.replace("Sunday", "2027-01-08")}"
  expect problem_in("[a,\non Sunday feed b]")
    == "2: {message}, and a rule can't be inside the [ on line 1"
  expect problem_in(each("on", "on the bone")) == "1: a meal that begins with `on` needs quotes"
}

test "a meal may begin with `end`" {
  expect written(parsed("[end cuts, End]")) == "[<end cuts> <End>]"
}

test "a meal may begin with `from` or `usual`" {
  expect written(parsed("[from the freezer, usual mix]")) == "[<from the freezer> <usual mix>]"
}

test "a meal may begin with `add`, but needs quotes to begin a line" {
  meal = each("add", "Add zinc", "ADD 1 tablet")
  (before, after) = each(("[", "]"), ("[hay,", ",\n]"), ("[[hay], [", "]]"), ("[hay\n,", "\n]"))
  expected = parsed("{before}\"{meal}\"{after}")
  for gap in ["", " ", "\t"] { expect parsed("{before}{gap}{meal}{after}") == expected }
  for gap in ["\n", "\r\n\t", " # a, [\n\n\u{a0}"] {
    line = "{before}{gap}".count("\n") + 1
    expect problem_in("{before}{gap}{meal}{after}")
      == "{line}: a supplement goes outside the brackets, and quotes keep this text as a meal"
    expect parsed("{before}{gap}\"{meal}\"{after}") == expected
  }
}

test "a line that only resembles a supplement is a meal" {
  expect written(parsed("add water")) == "<add water>"
  expect written(parsed("[\nadder,\nadd-in mix,\nhay add ice,\n[add water], Add zinc\n]"))
    == "[<adder> <add-in mix> <hay add ice> [<add water>] <Add zinc>]"
}
