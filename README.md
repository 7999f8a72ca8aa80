# rations

`rations` tells a zoo's kitchen what to prepare for each animal. Keepers write the diets in a text
file, with rotations of meals, weekday exceptions, fasts and supplements, and `rations` prints a
sheet for each day. If it finds a mistake in the file, it names the line and prints no sheet.

## Printing sheets

[examples/zoo.diet](examples/zoo.diet) has these diets:

```
animal Pip the otter
  start 2027-01-04
  feed [
    [300 g herring, 250 g smelt, 300 g trout],  # fish
    [400 g clams, 6 crayfish],                  # shellfish
  ]
  on Sunday feed ice block + 200 g shrimp
  fast on 2027-01-08  # dental check

animal Asha the lion
  start 2027-01-01
  feed [5 kg beef, 4 kg horse]
  on Saturday feed [2 rabbits, "1 shank, on the bone"]
  fast on Monday, Thursday
```

Run these commands in the project's folder. The first builds the program, and is needed only once.

    stet build
    tmp/main examples/zoo.diet --from 2027-01-08 --to 2027-01-10

The second command prints:

```
Kitchen sheet for Friday 2027-01-08
===================================
     Pip the otter  FAST: serve nothing
[ ]  Asha the lion  5 kg beef

Kitchen sheet for Saturday 2027-01-09
=====================================
[ ]  Pip the otter  300 g trout
[ ]  Asha the lion  1 shank, on the bone  (Saturday exception)

Kitchen sheet for Sunday 2027-01-10
===================================
[ ]  Pip the otter  ice block + 200 g shrimp  (Sunday exception)
[ ]  Asha the lion  4 kg horse
```

Every animal has a row, even if its diet hasn't started, but only a meal has a box to tick.

Leave out `--to` to print one day, and leave out both dates to print today's sheet. To make a copy
to install, run `stet release -o out/rations`.

The program exits with 1 if the file is rejected, 2 for a wrong command line or a file that can't be
read, and 3 if the sheets can't be written.

## Writing a diet

A diet needs an `animal`, a `start` and a `feed` line. The other lines are optional.

| Line | Meaning |
|-|-|
| `animal NAME` | Begins a diet. The lines below it may come in any order. |
| `start 2027-01-04` | The diet's first day. Each diet has one. |
| `feed MENU` | The usual menu. Each diet has one. |
| `on WEEKDAYS feed MENU` | An exception, which replaces the usual meal on those weekdays. |
| `fast on DAYS` | Nothing is served on those weekdays or dates. |
| `on DATES feed MENU` | A special meal, which replaces the meal on those dates. |
| `from DATE feed MENU` | A change to the usual menu. |
| `from DATE on WEEKDAYS feed MENU` | A change that gives those weekdays an exception. |
| `from DATE fast on WEEKDAYS` | A change that makes those weekdays fasts. |
| `from DATE usual on WEEKDAYS` | A change that returns those weekdays to the usual menu. |
| `end 2027-06-30` | The diet's last day, if it has one. |
| `add SUPPLEMENT` | A supplement, which goes with every meal. |
| `on WEEKDAYS add SUPPLEMENT` | A supplement for those weekdays. |
| `on DATES add SUPPLEMENT` | A supplement for those dates. |

- A **menu** is one meal, or a rotation.
- A **meal** or a name is any text on one line. Put it in `"quotes"` if it has a comma or a bracket.
- **Days** are a list of days and ranges, such as `Mon, Friday to Sunday, 2027-01-12 to 2027-01-14`.
  Only `fast on DAYS` may mix weekdays with dates.
- A **comment** is written as `# text` or `## text`, with the space, and runs to the line's end.

Indentation doesn't matter, and nor does a keyword's or a weekday's case.

### How a rotation moves on

A rotation is a list of menus in `[ ]`, with commas between them, and it may span lines. Its entries
are taken in turn, and an entry may itself be a rotation. So Pip alternates between fish and
shellfish, and the fish goes from herring to smelt to trout.

**A rotation moves on only when it's served,** so no meal is skipped. Every rotation, even the
outermost, waits out fasts, exceptions and special meals. Pip's trout was due on Friday, which is a
fast, so it comes on Saturday. Meals are counted from the diet's start, so a date has the same meal
whichever range you print.

### Which rule wins

When several lines name the same day, the first of these decides it:
1. A fast on that date.
2. A special meal.
3. The weekday's rule in force, which is a fast or an exception.
4. The usual menu in force.

So a special meal lifts a weekly fast for that day, but never a dated one. A file is rejected if it
has any of these conflicts, even if the lines agree:
- two undated rules for one weekday, or two `start`, `feed` or `end` lines
- two changes with the same date, both for the usual menu or for one weekday
- two lines of special meals that share a date
- a fast, a change, a special meal, a supplement or an end that's dated before the start
- two diets for one name

If the example ended with `on Thu feed 1 chicken`, you'd see:

    examples/zoo.diet:17: conflicts with line 16: Asha the lion has two rules for Thursday

### Changing a diet

Meals are worked out afresh from `start`, so leave `start` and the old lines as they are, and add
dated ones. You can enter them ahead, since they never alter a sheet before their first date. Asha's
diet might go on:

```
  from 2027-02-01 feed [6 kg beef, 5 kg horse]  # winter
  from 2027-03-01 usual on Thursday
  on 2027-01-20, 2027-02-03 to 2027-02-09 feed [mince, soft fish]
  end 2027-06-30
```

- A **change** replaces only what it names, which is the usual menu or the rule for those weekdays.
  It holds until a later-dated change names the same thing, and may be dated on the start. Its menu
  begins at its first entry when it's first served, even if it reads like an earlier menu. Every
  other rotation carries on where it was, including an exception that keeps only some of its
  weekdays.
- A line of **special meals** has one rotation for all its dates, taken in calendar order, and a
  date that it names twice counts once. Its rows say `(special meal)`.
- After the **end**, the animal's row has no box and says `(diet ended 2027-06-30)`. Lines that are
  dated after it are checked as usual, but never take effect.

### Supplements

Write a vitamin once, and not in every meal. Pip's diet might go on:

```
  add 1 thiamine tablet
  on Tue, Sunday add 5 g calcium
  on 2027-01-12 to 2027-01-21 add probiotic paste
```

The day's supplements go at the end of the row, after any note, in the order of their lines. This is
Tuesday 2027-01-12:

    [ ]  Pip the otter  300 g herring  + 1 thiamine tablet  + 5 g calcium  + probiotic paste

- They go in the food, so **none is given on a fasting day,** even if a line names that very date,
  and none before the start or after the end. They never change which meal is served.
- **A fast's row says what was missed,** as in `FAST: serve nothing  (not given: antibiotic)`. Each
  `on ... add` line that names the day gets one such note, in the order of the lines, and a plain
  `add` gets none. The row still has no box, and the dose isn't made up later.
- A diet may have any number of these lines, and they don't conflict. A line shows once in a row,
  even if it names the day twice, and two lines that read the same both show.
- There's no `from DATE add`. To give one for a while, write its range of dates.

## Fine points

[NOTES.md](NOTES.md) has the rules that are finer still, such as those for hidden characters.

### Quotes and comments

- A meal needs quotes if it begins with `#`, or with the word `animal`, `start`, `feed`, `on` or
  `fast`.
- A supplement is one item, written as a meal is, with the same quotes and slips. It can't be a
  rotation.
- A comment begins at a word that's only `#` marks, with a space or the line's end after it. So
  `pellet #5` is a meal.

### Slips

A slip is text that would feed an animal wrongly if it were read as it stands. Unless it's in
straight double quotes, a meal is rejected with its line if it has one of these:
- **A schedule,** as in `1 rat on Sunday`: the word `on`, directly followed by a weekday (`Sunday`,
  `Sundays` or `Sun`) or a real date. Case doesn't matter, and nor does ASCII punctuation at either
  end of those two words. Write `on Sunday feed 1 rat`, or `on 2027-01-08 feed cake`. The word
  `from` or `end` directly before a real date is a schedule too, as in `hay from 2027-02-01`. Write
  `from 2027-02-01 feed hay`.
- **A mark that's left open,** as when a comma cuts `fruit (apple, pear)` in two. Each `(` and `{`
  needs a closing mark of its own. A word that begins with `'` or `‘` needs a `'` or `’` later in
  the meal.
- **A comment with no space,** as in `hay #no oats`: a later word that begins with `#`, unless a
  digit from 0 to 9 comes directly after that `#`.

Two kinds of line are rejected too:
- **A supplement inside a rotation.** Inside `[ ]`, a line can't begin with the word `add`, in any
  case. Move it outside the brackets, or put it in quotes if it's a meal. After `feed`, a `[` or a
  comma on the same line, `add water` is a meal, and needs no quotes.
- **A fast that names a date and its weekday,** as in `fast on Tuesday, 2027-01-05`. Of a range,
  only the first date counts. Write `fast on 2027-01-05` for the one day, and put a weekly fast on
  its own line.

Text that only resembles a slip is served as it's written, such as `beef on the bone`, `end cuts`,
`a) hay` and `goat's milk`.

### Double quotation marks

Only straight quotes around a whole name, meal or supplement let it hold a comma. Any other
quotation has to be closed before that text ends, so `[“beef, lean”, horse]` is rejected with
`a quotation mark is left open`.
- The marks are the straight `"`, and these, which all count as curly: `“`, `”`, `„`, `«`, `»`,
  `＂` (U+FF02), `‟` (U+201F), `⹂` (U+2E42) and `〝〞〟` (U+301D to U+301F).
- Each mark at the front of a word opens a quotation, and needs its own closing mark, which may be
  of any kind. So `“Mazuri “Aqua” gel”` is a meal, and `“beef “lean` is rejected.
- A straight `"` directly after a digit closes only a quotation that a straight `"` opened. So it
  means inches in `“6" smelt”`, and closes the quotation in `gel "Diet 5"`.
- In a word with no letter or digit, as in `« pâté »`, a mark closes a quotation if one is open.
  Otherwise it opens one if it begins that word.

### Limits

These mistakes give no warning:
- Other words for a schedule, as in `add antibiotic until 2027-01-05`, are only text, so that's
  given daily.
- A rotation can't hold a fast, and `"fast"` is just a meal.
- `Mazuri # 5663` has a comment, so it serves only `Mazuri`.
- An apostrophe closes a single quote, and a curly inch mark closes a double one. So
  `['goat's milk, warm']` and `[“6” smelt, thawed”]` are each two meals.
- A mark after `(` isn't at the front of its word, and `½` isn't a digit, so a mark after either one
  closes a quotation. So `[“Mazuri (“Aqua”) gel, thawed”]` and `[“½" smelt, thawed”]` are each two
  meals as well.

## What's proved and what's tested

The proofs begin once the file's text has been read as rules, so they don't show that a line is
taken as you meant it. They say nothing about a run that panics or runs out of memory. Within those
bounds, these are proved for all rules and dates:
- **Rejections.** A file whose syntax is right is accepted just when it has an animal, each animal
  has a `start` and a `feed` line, and nothing conflicts ([src/validity.stet](src/validity.stet)).
  Each reported conflict is between the two lines that it names. Every line that clashes with an
  earlier one, or is dated before its diet's only `start`, is reported, in line order.
- **Meals.** Each diet has just the rules that are written for it. From the start to any end, every
  day but a fast has a meal, from the rule that wins. No other day has one. Each rotation, at every
  depth, begins at its first entry and goes on from where it was last served.
- **Rows.** A sheet gives the date's weekday, and each animal's name and what it's served, in the
  file's order. Just the rows with a meal have a box, and they end with that day's supplements. A
  fast's row says `FAST: serve nothing`, and notes just the `on ... add` lines that name its day.
- **Edits.** If a file is accepted before and after, adding changes, special meals or an end leaves
  the rows before their first date alone, and editing supplements changes no meal or fast.
- **Printing.** Each date in the range gets its sheet once, in order, unless writing fails, and then
  the run doesn't exit with 0. A sheet doesn't depend on the range. A rejected file prints none, and
  exits with 1.

These are only tested:
- **Reading the text** is tried on generated and damaged files. That covers syntax errors, slips,
  quotations, line numbers, the weekdays' names, and which animals' names count as the same.
- **The rest of a rejection** is compared with a plain model on short diets. That covers its words,
  how often a line is reported, and which earlier line it's set against.
- **The rest of the command** is tried on examples. That covers its options, today's date, loading
  the file, lining up the columns, printing the problems, and the other exit codes.

Whole sheets are also compared with a plain day-by-day model, and very large files are run through
the built program. To check it all, run `stet prove --thorough` and then
`stet test --thorough --scripts`.
