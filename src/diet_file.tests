const pip = "animal Pip\nstart 2027-01-04\nfeed clams\n"

fn problems_in(text: Str) -> List<Text> {
  _ = read_diets(text) catch Rejected(rejected) {
    return rejected.problems.map(problem => "{problem.line}: {problem.message}")
  }

  []
}

test "diets come in the file's order, and their lines may come in any" {
  diets = read_diets("{pip}animal Bo\nfeed hay\nstart 2026-12-01")
  expect diets.map(each => "{each.name} {each.start}") == ["Pip 2027-01-04", "Bo 2026-12-01"]
}

test "a file needs an animal, and an animal needs a start and a usual meal" {
  expect problems_in(each("", "# nothing yet\n")) == ["1: the file has no animals"]
  expect problems_in("{pip}animal Bo") == ["4: Bo has no `start` line", "4: Bo has no `feed` line"]
}

test "each conflict is rejected with both its lines" {
  expect problems_in("{pip}feed hay\nstart 2027-01-05\nanimal PIP\nstart 2027-01-04\nfeed hay") == [
    "4: conflicts with line 3: Pip has two `feed` lines",
    "5: conflicts with line 2: Pip has two `start` lines",
    "6: conflicts with line 1: PIP has two diets",
  ]
}

test "a syntax error rejects the whole file" {
  expect problems_in("{pip}animal Bo\nfeed [hay") == ["5: this [ isn't closed"]
}

test "two rules for one weekday are rejected with both their lines" {
  expect problems_in("{pip}on Fri to Mon feed ice\non Tue feed egg\nfast on Sun\non Tue feed egg")
    == [
      "6: conflicts with line 4: Pip has two rules for Sunday",
      "7: conflicts with line 5: Pip has two rules for Tuesday",
    ]
}

test "a weekday can't have two rules" {
  third = each("fast on Thu, Fri", "on Thu, Fri feed ice")
  expect problems_in("{pip}fast on Mon\nfast on Tue, Fri\n{third}")
    == ["6: conflicts with line 5: Pip has two rules for Friday"]
}

test "a line that's in conflict still conflicts with later ones" {
  expect problems_in("{pip}on Mon feed b\nfast on Mon, Tue\non Tue feed c") == [
    "5: conflicts with line 4: Pip has two rules for Monday",
    "6: conflicts with line 5: Pip has two rules for Tuesday",
  ]
}

test "a line is reported for each weekday that it conflicts on" {
  expect problems_in("{pip}on Tue, Wed feed b\non Mon feed c\nfast on Mon to Thu") == [
    "6: conflicts with line 5: Pip has two rules for Monday",
    "6: conflicts with line 4: Pip has two rules for Tuesday",
    "6: conflicts with line 4: Pip has two rules for Wednesday",
  ]
}

test "a missing line doesn't hide a conflict" {
  expect problems_in("animal Bo\nfeed hay\nfast on Mon\non Mon feed egg")
    == ["1: Bo has no `start` line", "4: conflicts with line 3: Bo has two rules for Monday"]
  expect problems_in("animal Bo\nfast on 2026-01-01, 2026-01-02\nstart 2027-01-04") == [
    "1: Bo has no `feed` line",
    "2: conflicts with line 3: Bo has a fast before the diet starts",
  ]
}

test "fasts on dates may overlap each other and any weekday's rule" {
  rules = "on Tue feed egg\nfast on Wed, 2027-01-04\nfast on 2027-01-04 to 2027-01-06"
  expect problems_in("{pip}{rules}").is_empty()
}

test "a fast on a date may fall on a weekly fast that has its own line" {
  weekly = each("fast on Tuesday", "from 2027-01-05 fast on Tuesday")
  expect problems_in("{pip}{weekly}\nfast on 2027-01-05\nfast on Monday, 2027-01-08").is_empty()
}

test "a fast before the diet starts is rejected with both lines" {
  expect problems_in("{pip}fast on {each("2026-01-12", "2027-01-03 to 2027-01-05")}")
    == ["4: conflicts with line 2: Pip has a fast before the diet starts"]
}

test "two changes from one date can't name the same thing, even if they agree" {
  changes = """
    from 2027-02-01 feed bran
    from 2027-02-01 fast on Mon to Wed
    from 2027-02-02 on Tuesday feed figs
    from 2027-02-01 usual on Tuesday, Wed, Thu
    from 2027-02-01 feed bran
    from 2027-02-01 on Thu feed figs
    end 2027-01-31
    """
  expect problems_in("{pip}{changes}") == [
    "7: conflicts with line 5: Pip has two rules for Tuesday from 2027-02-01",
    "7: conflicts with line 5: Pip has two rules for Wednesday from 2027-02-01",
    "8: conflicts with line 4: Pip has two usual menus from 2027-02-01",
    "9: conflicts with line 7: Pip has two rules for Thursday from 2027-02-01",
  ]
}

test "a change may be dated on the start, but not before it, and isn't a `feed` line" {
  change = each("feed bran", "usual on Mon, Tue")
  expect problems_in("{pip}fast on Mon\nfrom 2027-01-04 {change}").is_empty()
  expect problems_in("{pip}from 2027-01-03 {change}")
    == ["4: conflicts with line 2: Pip has a change before the diet starts"]
  expect problems_in("animal Bo\nstart 2027-01-04\nfrom 2027-01-04 {change}")
    == ["1: Bo has no `feed` line"]
}

test "a line of special meals is reported once, against the first that it shares a date with" {
  specials = """
    on 2027-03-01 feed a
    on 2027-02-01 to 2027-02-07, 2027-02-03 feed a
    on 2027-02-08 feed a
    on 2027-01-20 to 2027-03-01 feed a
    on 2027-01-20 feed a
    fast on 2027-01-20
    end 2027-01-10
    """
  expect problems_in("{pip}{specials}") == [
    "7: conflicts with line 4: Pip has two special meals on one date",
    "8: conflicts with line 7: Pip has two special meals on one date",
  ]
}

test "a line of special meals before the start is reported once" {
  expect problems_in("{pip}on 2027-01-04 feed a").is_empty()
  expect problems_in("{pip}on 2027-02-01, 2026-01-12, 2027-01-03 to 2027-01-05 feed a")
    == ["4: conflicts with line 2: Pip has a special meal before the diet starts"]
}

test "a diet has at most one end, which isn't before its start" {
  expect problems_in("{pip}end 2027-01-04\nfast on 2027-01-05").is_empty()
  expect problems_in("{pip}end 2027-01-03")
    == ["4: conflicts with line 2: Pip has an end before the diet starts"]
  expect problems_in("{pip}end 2027-02-01\nend 2027-02-01\nend 2026-02-01") == [
    "5: conflicts with line 4: Pip has two `end` lines",
    "6: conflicts with line 4: Pip has two `end` lines",
    "6: conflicts with line 2: Pip has an end before the diet starts",
  ]
}

test "names that differ only in case or in how an accent was typed are one animal" {
  rules = "\nstart 2027-01-04\nfeed hay\n"
  name = each("ZOË", "Zoe\u{308}", "zoë")
  expect problems_in("animal Zoë{rules}animal {name}{rules}")
    == ["4: conflicts with line 1: {name} has two diets"]
  expect problems_in("animal Zoë{rules}animal Zoe{rules}").is_empty()
}

test "spaces and invisible characters don't make a second animal" {
  rules = "\nstart 2027-01-04\nfeed hay\n"
  name = each("Zoë  the otter", "Zoë\u{a0}the otter", "Zoë\u{200b} the otter")
  expect problems_in("animal Zoë  the otter{rules}animal \"{name}\"{rules}fast on Mon")
    == ["4: conflicts with line 1: {name} has two diets"]
}

// What's wrong with each line is written out by hand, in the words of its message. A line of
// special meals has a digit for each of its days in January.
data Sample { text: Text, settles: List<Text> = [], special_days: Text = "", early: Text? = none }

const start_sample = Sample { text: "start 2027-01-04", settles: ["`start` lines"] }
const feed_sample = Sample { text: "feed hay", settles: ["`feed` lines"] }
const monday_sample = Sample { text: "on Mon feed egg", settles: ["rules for Monday"] }

const plain_samples: List<Sample> = [
  start_sample,
  feed_sample,
  monday_sample,
  Sample { text: "on Sun to Mon feed ice", settles: ["rules for Monday", "rules for Sunday"] },
  Sample { text: "fast on Sun, 2027-01-04", settles: ["rules for Sunday"] },
  Sample { text: "fast on 2027-01-03", early: "a fast" },
]

const change_samples: List<Sample> = [
  start_sample,
  feed_sample,
  monday_sample,
  Sample { text: "from 2027-01-04 feed bran", settles: ["usual menus from 2027-01-04"] },
  Sample { text: "from 2027-01-04 usual on Mon", settles: ["rules for Monday from 2027-01-04"] },
  Sample {
    text: "from 2027-01-04 fast on Sun to Mon",
    settles: ["rules for Monday from 2027-01-04", "rules for Sunday from 2027-01-04"],
  },
  Sample {
    text: "from 2027-01-03 on Mon feed egg",
    settles: ["rules for Monday from 2027-01-03"],
    early: "a change",
  },
]

const special_samples: List<Sample> = [
  start_sample,
  Sample { text: "end 2027-01-04", settles: ["`end` lines"] },
  Sample { text: "end 2027-01-03", settles: ["`end` lines"], early: "an end" },
  Sample { text: "on 2027-01-04 feed a", special_days: "4" },
  Sample { text: "on 2027-01-05 to 2027-01-06 feed a", special_days: "56" },
  Sample {
    text: "on 2027-01-06, 2027-01-03 to 2027-01-04 feed a",
    special_days: "346",
    early: "a special meal",
  },
]

const supplement_samples: List<Sample> = [
  start_sample,
  monday_sample,
  Sample { text: "on 2027-01-04 feed a", special_days: "4" },
  Sample { text: "add zinc" },
  Sample { text: "on Mon add zinc" },
  Sample { text: "on 2027-01-04 add zinc" },
  Sample { text: "on 2027-01-03 to 2027-01-04, 2026-01-12 add zinc", early: "a supplement" },
]

fn expected_problems(lines: [Sample]) -> List<Text> {
  var problems = List<Text>()
  if not lines.has(start_sample) { problems.push("1: Pip has no `start` line") }
  if not lines.has(feed_sample) { problems.push("1: Pip has no `feed` line") }
  for at, line in lines {
    for topic in line.settles {
      if lines[..at].find_where(earlier => earlier.settles.has(topic)) is some(first) {
        problems.push("{at + 2}: conflicts with line {first + 2}: Pip has two {topic}")
      }
    }

    days = line.special_days.bytes
    if lines[..at].find_where(earlier => days.any(day => earlier.special_days.bytes.has(day)))
        is some(first) {
      problems.push(
        "{at + 2}: conflicts with line {first + 2}: Pip has two special meals on one date"
      )
    }

    if line.early is some(noun) and lines.find(start_sample) is some(start) {
      problems.push(
        "{at + 2}: conflicts with line {start + 2}: Pip has {noun} before the diet starts"
      )
    }
  }

  problems
}

fn check_every_file_from(lines: [Sample], samples: [Sample], more: Int) {
  expect problems_in("animal Pip\n{lines.map(line => line.text).join("\n")}")
    == expected_problems(lines)
  if more > 0 {
    for next in samples { check_every_file_from(lines + [next], samples, more - 1) }
  }
}

test "every short diet gets just the messages that a reader of its lines would give" {
  check_every_file_from([], plain_samples, 5)
}

test "every short diet with changes, special meals or ends gets just the expected messages" {
  check_every_file_from([], change_samples, 4)
  check_every_file_from([], special_samples, 4)
}

test "every short diet with supplements gets just the expected messages" {
  check_every_file_from([], supplement_samples, 4)
}
