# rations

Keepers write each animal's diet in a small text language, and `rations` prints the kitchen's sheet
for each day. Build it with `stet release -o out/rations`.

    out/rations examples/zoo.diet                                     # today's sheet
    out/rations examples/zoo.diet --from 2027-01-08 --to 2027-01-10   # both dates included

[examples/zoo.diet](examples/zoo.diet) has these diets:

```
animal Pip the otter
  start 2027-01-04
  feed [
    [300 g herring, 250 g smelt, 300 g trout],  # fish
    [400 g clams, 6 crayfish],                  # shellfish
  ]
  on Sunday feed ice block + 200 g shrimp
  fast on 2027-01-08  # dental check

animal Asha the lion
  start 2027-01-01
  feed [5 kg beef, 4 kg horse]
  on Saturday feed [2 rabbits, "1 shank, on the bone"]
  fast on Monday, Thursday
```

The second command prints:

```
Kitchen sheet for Friday 2027-01-08
===================================
     Pip the otter  FAST: serve nothing
[ ]  Asha the lion  5 kg beef

Kitchen sheet for Saturday 2027-01-09
=====================================
[ ]  Pip the otter  300 g trout
[ ]  Asha the lion  1 shank, on the bone  (Saturday exception)

Kitchen sheet for Sunday 2027-01-10
===================================
[ ]  Pip the otter  ice block + 200 g shrimp  (Sunday exception)
[ ]  Asha the lion  4 kg horse
```

It exits with 1 if the file is rejected, 2 for a wrong command line or a file that can't be read,
and 3 if the sheets can't be written.

## The language

| Line | Meaning |
|-|-|
| `animal NAME` | Begins a diet. The lines below it may come in any order. |
| `start 2027-01-04` | The diet's first day. Each diet has one. |
| `feed MENU` | The usual menu. Each diet has one. |
| `on WEEKDAYS feed MENU` | An exception, which replaces the usual meal on those weekdays. |
| `fast on DAYS` | Nothing is served on those weekdays or dates. |
| `on DATES feed MENU` | A special meal, which replaces the meal on those dates. |
| `from DATE feed MENU` | A change to the usual menu. |
| `from DATE on WEEKDAYS feed MENU` | A change that gives those weekdays an exception. |
| `from DATE fast on WEEKDAYS` | A change that makes those weekdays fasts. |
| `from DATE usual on WEEKDAYS` | A change that returns those weekdays to the usual menu. |
| `end 2027-06-30` | The diet's last day, if it has one. |
| `add SUPPLEMENT` | A supplement, which goes with every meal. |
| `on WEEKDAYS add SUPPLEMENT` | A supplement for those weekdays. |
| `on DATES add SUPPLEMENT` | A supplement for those dates. |

- A **menu** is a meal, or a rotation: menus in `[ ]` with commas between them, taken in turn. A
  rotation may span lines.
- A **meal** or a name is any text on one line. Put it in `"quotes"` if it has a comma or a bracket.
  A meal also needs them if it begins with `#` or with `animal`, `start`, `feed`, `on` or `fast`.
- A **supplement** is one item, written as a meal is, with the same quotes and slips. It can't be a
  rotation.
- **Days** are a list of days and ranges, such as `Mon, Friday to Sunday, 2027-01-12 to 2027-01-14`.
  Only `fast on DAYS` may mix weekdays with dates. It's rejected if one of its dates, or the first
  date of a range, falls on a weekday that the same line names, as in `fast on Tuesday, 2027-01-05`.
  Write `fast on 2027-01-05` for the one day, and put a weekly fast on its own line.
- A **comment** begins at a `#` that begins a word, and has a space or the line's end after it. So
  `pellet #5` is a meal. Indentation doesn't matter, and nor does a keyword's or a weekday's case.

**Slips.** Unless it's in straight double quotes, a meal is rejected with its line if it has:
- **A schedule,** as in `1 rat on Sunday`: the word `on`, directly followed by a weekday (`Sunday`,
  `Sundays` or `Sun`) or a real date. Case doesn't matter, and nor does ASCII punctuation at either
  end of those two words. Write `on Sunday feed 1 rat`, or `on 2027-01-08 feed cake`. The word
  `from` or `end` directly before a real date is a schedule too, as in `hay from 2027-02-01`. Write
  `from 2027-02-01 feed hay`.
- **A mark that's left open,** as when a comma cuts `fruit (apple, pear)` in two. Each `(` and `{`
  needs a closing mark of its own. A word that begins with `'` or `‘` needs a `'` or `’` later in
  the meal.
- **A comment with no space,** as in `hay #no oats`: a later word that begins with `#`, unless a
  digit from 0 to 9 comes directly after that `#`.

Any other text is served as it's written, such as `beef on the bone`, `end cuts`, `a) hay` and
`goat's milk`. [NOTES.md](NOTES.md) has the finer points of syntax, such as hidden characters.

**Double quotation marks.** Only straight quotes around a whole name, meal or supplement let it hold
a comma. Any other quotation has to be closed before that text ends, so `[“beef, lean”, horse]` is
rejected with `a quotation mark is left open`.
- The marks are the straight `"`, and these, which all count as curly: `“`, `”`, `„`, `«`, `»`,
  `＂` (U+FF02), `‟` (U+201F), `⹂` (U+2E42) and `〝〞〟` (U+301D to U+301F).
- Each mark at the front of a word opens a quotation, and needs its own closing mark, which may be
  of any kind. So `“Mazuri “Aqua” gel”` is a meal, and `“beef “lean` is rejected.
- A straight `"` directly after a digit closes only a quotation that a straight `"` opened. So it
  means inches in `“6" smelt”`, and closes the quotation in `gel "Diet 5"`.
- In a word with no letter or digit, as in `« pâté »`, a mark closes a quotation if one is open.
  Otherwise it opens one if it begins that word.

**A rotation moves on only when it's served.** That includes the outermost one, which waits out
fasts, exceptions and special meals, and a rotation in any other line. Above, Pip's trout was due on
Friday, and comes on Saturday.

**Precedence.** A fast on a date comes first, then a special meal, then the weekday's rule in force,
whether a fast or an exception, and then the usual menu in force. So a special meal lifts a weekly
fast for that day, but never a dated one. What that can't settle is rejected, even if the lines
agree, and no sheet is printed:
- two undated rules for one weekday, or two `start`, `feed` or `end` lines
- two changes with the same date, both for the usual menu or for one weekday
- two lines of special meals that share a date
- a fast, a change, a special meal, a supplement or an end that's dated before the start
- two diets for one name

If the example ended with `on Thu feed 1 chicken`, you'd see:

    examples/zoo.diet:17: conflicts with line 16: Asha the lion has two rules for Thursday

**Changing a diet.** Meals are worked out afresh from `start`, so leave `start` and the old lines as
they are, and add dated ones. You can enter them ahead, since they never alter a sheet before their
first date. Asha's diet might go on:

```
  from 2027-02-01 feed [6 kg beef, 5 kg horse]  # winter
  from 2027-03-01 usual on Thursday
  on 2027-01-20, 2027-02-03 to 2027-02-09 feed [mince, soft fish]
  end 2027-06-30
```

- A **change** replaces only what it names, which is the usual menu or the rule for those weekdays.
  It holds until a later-dated change names the same thing, and may be dated on the start. Its menu
  begins at its first entry when it's first served, even if it reads like an earlier menu. Every
  other rotation carries on where it was, including an exception that keeps only some of its
  weekdays.
- A line of **special meals** has one rotation for all its dates, taken in calendar order, and a
  date that it names twice counts once. Its rows say `(special meal)`.
- After the **end**, the animal's row has no box and says `(diet ended 2027-06-30)`. Lines that are
  dated after it are checked as usual, but never take effect.

**Supplements.** Write a vitamin once, and not in every meal. Pip's diet might go on:

```
  add 1 thiamine tablet
  on Tue, Sunday add 5 g calcium
  on 2027-01-12 to 2027-01-21 add probiotic paste
```

The day's supplements go at the end of the row, after any note, in the order of their lines. This is
Tuesday 2027-01-12:

    [ ]  Pip the otter  300 g herring  + 1 thiamine tablet  + 5 g calcium  + probiotic paste

- They go in the food, so **none is given on a fasting day,** even if a line names that very date,
  and none before the start or after the end. They never change which meal is served.
- **A fast's row says what was missed,** as in `FAST: serve nothing  (not given: antibiotic)`. Each
  `on ... add` line that names the day gets one such note, in the order of the lines, and a plain
  `add` gets none. The row still has no box, and the dose isn't made up later.
- A diet may have any number of these lines, and they don't conflict. A line shows once in a row,
  even if it names the day twice, and two lines that read the same both show.
- There's no `from DATE add`. To give one for a while, write its range of dates.
- `add` begins a supplement only outside a menu. Inside `[ ]`, a line that begins with the word
  `add`, in any case, is rejected. Move it outside the brackets, or put it in quotes if it's a meal.
  After `feed`, a `[` or a comma on the same line, `add water` is a meal, and needs no quotes.

**Limits.** These give no warning:
- Other words for a schedule, as in `add antibiotic until 2027-01-05`, are only text, so that's
  given daily.
- A rotation can't hold a fast, and `"fast"` is just a meal.
- `Mazuri # 5663` has a comment, so it serves only `Mazuri`.
- An apostrophe closes a single quote, and a curly inch mark closes a double one. So
  `['goat's milk, warm']` and `[“6” smelt, thawed”]` are each two meals.
- A mark after `(` isn't at the front of its word, and `½` isn't a digit, so a mark after either one
  closes a quotation. So `[“Mazuri (“Aqua”) gel, thawed”]` and `[“½" smelt, thawed”]` are each two
  meals as well.

## What's proved and what's tested

The proofs begin once the file's text has been read as rules, and end at the words in each row and
the order of the sheets. Reading the text is only tested, so they don't show that a line is taken as
you meant it. These are proved for all rules and dates:
- **Rejections.** A file whose syntax is right is accepted just when it has an animal, each animal
  has a `start` and a `feed` line, and nothing conflicts. Each conflict that's reported is between
  the two lines that it names. Every line that conflicts with an earlier one is reported. If a diet
  has just one `start` line, so is every line that's dated before it. The reports are in line order.
  [src/validity.stet](src/validity.stet) defines these terms.
- **Diets.** Each animal's diet has its own name, start, end and usual menu, and every fast,
  exception, change, special meal and supplement that's written for it, with their days and menus.
  It has no others.
- **Meals.** From the start to any end, each day that isn't a fast has a meal. Nothing is served on
  a fast, before the start or after the end. The meal comes from the rule that the precedence picks.
  No weekday has two rules from one date, and no date has two special meals. Each rotation, at every
  depth, begins at its first entry and goes on from where it was last served.
- **Planning ahead.** Adding changes, special meals or an end leaves an animal's row as it was on
  each day before the first of their dates, if the file is accepted with and without them.
- **Supplements.** A row with a meal ends with each supplement that names its day, once for each
  line, in the order of the lines. A fast's row has a `(not given: ...)` note for each `on ... add`
  line that names its day, in that order, and no others. So from the start to any end, each such
  line shows exactly once on every day that it names. No other row shows a supplement. If two
  accepted files differ only in their supplements, an animal gets the same meal or fast from both on
  every date.
- **Weekdays.** A date's weekday is the one that the standard library's calendar gives.
- **Rows.** A sheet has a row for each animal, in the file's order, with its name and what it's
  served that day. From the start to any end, a fast's row says `FAST: serve nothing` before any
  notes and has no box, and any other row has a box and the meal. Before the start or after the end,
  the row has no box and says when the diet starts or ended.
- **Printing.** Unless writing fails, each date in the range gets its sheet once, in order, and that
  sheet depends only on the diets and the date. A rejected file prints no sheet, and exits with 1. A
  range isn't refused if `--from` is on or before `--to`. A run whose sheets can't be written
  doesn't exit with 0.

The proofs say nothing about a run that panics or runs out of memory. Indexes and arithmetic that
aren't proved safe are checked at run time.

These are only tested:
- **Reading the text as rules,** which includes syntax errors, line numbers, and the weekdays'
  names. Generated rules are written in many styles and read back, and damaged files are tried.
- **Finding slips in meals.** Each kind is tried in many forms, with and without quotes, in the
  usual menu, exceptions, changes, special meals and supplements.
- **Finding the other slips.** Generated quotations are cut at each space, every kind of line is
  tried inside a rotation, and fasts are tried with generated lists of weekdays and dates. The
  double quotation marks are compared with Unicode's list.
- **The rest of a rejection:** the words for what's wrong, how often a line is reported, that it's
  set against the first line that it clashes with, and printing it all. They're compared with a
  plain model's for every diet of up to four or five lines, drawn from each of four sets of
  samples.
- **Which names count as the same.** Names are typed in many ways, and compared.
- **Lining up the columns,** which the standard library does.
- **The command line,** finding today's date, loading the file, and the other exit codes.

Whole sheets, over different ranges, are also compared with a plain day-by-day model, and very large
files are run through the built tool.
