const pip = "animal Pip\nstart 2027-01-04\nfeed clams\n"

fn problems_in(text: Str) -> List<Text> {
  _ = read_diets(text) catch Rejected(rejected) {
    return rejected.problems.map(problem => "{problem.line}: {problem.message}")
  }

  []
}

test "diets come in the file's order, and their lines may come in any" {
  diets = read_diets("{pip}animal Bo\nfeed hay\nstart 2026-12-01")
  expect diets.map(each => "{each.name} {each.start}") == ["Pip 2027-01-04", "Bo 2026-12-01"]
}

test "a file needs an animal, and an animal needs a start and a usual meal" {
  expect problems_in(each("", "# nothing yet\n")) == ["1: the file has no animals"]
  expect problems_in("{pip}animal Bo") == ["4: Bo has no `start` line", "4: Bo has no `feed` line"]
}

test "each conflict is rejected with both its lines" {
  expect problems_in("{pip}feed hay\nstart 2027-01-05\nanimal PIP\nstart 2027-01-04\nfeed hay") == [
    "4: conflicts with line 3: Pip has two `feed` lines",
    "5: conflicts with line 2: Pip has two `start` lines",
    "6: conflicts with line 1: PIP has two diets",
  ]
}

test "a syntax error rejects the whole file" {
  expect problems_in("{pip}animal Bo\nfeed [hay") == ["5: this [ isn't closed"]
}

test "two rules for one weekday are rejected with both their lines" {
  expect problems_in("{pip}on Fri to Mon feed ice\non Tue feed egg\nfast on Sun\non Tue feed egg")
    == [
      "6: conflicts with line 4: Pip has two rules for Sunday",
      "7: conflicts with line 5: Pip has two rules for Tuesday",
    ]
}

test "fasts on dates may overlap each other and any weekday's rule" {
  rules = "on Tue feed egg\nfast on Wed, 2027-01-04\nfast on 2027-01-04 to 2027-01-06"
  expect problems_in("{pip}{rules}").is_empty()
}

test "a fast before the diet starts is rejected with both lines" {
  expect problems_in("{pip}fast on {each("2026-01-12", "2027-01-03 to 2027-01-05")}")
    == ["4: conflicts with line 2: Pip has a fast before the diet starts"]
}
