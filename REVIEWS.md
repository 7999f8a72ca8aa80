# Reviews

## 2027-01-06, of fb93cc6

**No bug found.** Tried on the built tool:
- 8,000 random diets with every kind of line, in any order, against a day-by-day model written for
  this review. They ran over random ranges in the years 1 to 9999, with leap days. All 5,673 that
  were accepted gave the model's sheets, and the model rejected the rest too.
- 6,000 damaged files, including one cut short at every byte. None panicked, and no rejected one
  printed a sheet.
- About 130 files written by hand: text that looks like a rule, quotes, comments, hidden characters,
  names that are nearly the same, and supplements that meet fasts, the start and the end.
- Wrong command lines, time zones, a link, a slow pipe, a doubled file, a file replaced during a
  run, a sheet piped back in, and full or closed output.
- A year for 1,000 animals with 20 years of changes each, 200,000 animals, a rotation a million wide
  or deep, and every date there is. None took more than about 3 s.

**For the owner to decide.** These follow README.md, but could hurt an animal. Each exits with 0 and
gives no warning. The diets start on Monday 2027-01-04.
1. **A dose that falls on a fast is left out.** With `fast on 2027-01-05` and
   `on 2027-01-05 add antibiotic`, that row says only `FAST: serve nothing`. With `fast on Monday`
   and `on Monday add calcium`, the calcium is never given at all. Should a supplement that names a
   fasting day be shown, or rejected? NOTES.md has this as its open question.
2. **An `add` line inside `[ ]` becomes a whole day's meal.** This gives herring, smelt, and then a
   day with only `add 1 thiamine tablet`. The last ticket requires that, since the file was accepted
   before. Should it be rejected when `add` begins the line?

       feed [
         herring,
         smelt,
         add 1 thiamine tablet
       ]

3. **A supplement whose schedule isn't one of the listed slips is given daily.**
   `add antibiotic until 2027-01-05` is still on the sheet in June, and `add calcium on Mon-Fri` is
   there on Saturday. So it goes with `on Tues`, `on Mon/Wed` and `every Monday`. The row does show
   those words. You asked for no more guessing about meals: does that hold for doses too?
4. **A year that's mistyped forward goes unnoticed.** `on 2072-01-12 add wormer` is accepted even
   with `end 2027-06-30`, though it can never take effect. Should a supplement after the end be
   rejected, as one before the start is?

## 2027-01-06, of 05cf65b

**Two small bugs found,** both in quotation marks. This review looked where the last one didn't, and
mostly ran the released tool. These turned up nothing:
- 8,000 random files against the tool as it was before supplements, or before changes (rules 9 and
  11). Of the 6,720 that it accepted then, 60 now have the new slip, and the rest print the same.
- Every Unicode character in a meal, with and without quotes, and 16,525 pairs of names that differ
  only in case or in how an accent is typed.
- Today's date in about 600 time zones. Each matched `date`, apart from three that were refused with
  exit code 2: an unknown zone, `TZ=localtime` and `TZ=right/Europe/London`.
- Odd file names, chains of links, and a rotation a million deep in an exception, a special meal, a
  change and a rejected file.

**Bugs.** NOTES.md says that a double quotation mark "that begins a word is rejected unless it's
closed before that name or meal ends". So each line below should exit with 1 and `a quotation mark
is left open`, as `feed [“smelt, thawed”, clams]` does. Instead it exits with 0 and no warning. One
meal is cut in two, so a day has no real food, and the next meal comes a day late. To see it, put
the line after `animal Pip` and `start 2027-01-04`, and print from 2027-01-04 to 2027-01-06.
1. **An open quotation isn't rejected if it has an inch mark or another quotation inside it.**

   | Line | Monday | Tuesday | Wednesday |
   |-|-|-|-|
   | `feed [“6" smelt, thawed”, clams]` | `“6" smelt` | `thawed”` | `clams` |
   | `feed [“Mazuri “Aqua” gel, thawed”, clams]` | `“Mazuri “Aqua” gel` | `thawed”` | `clams` |
   | `feed [«pâté “Félix”, tiède», foin]` | `«pâté “Félix”` | `tiède»` | `foin` |

   One could argue that the `"` in the first closes the `“`, but the other two open twice and close
   once. `feed “beef “lean`, which closes nothing, is accepted too.
2. **Some double quotation marks may be left open.** `feed [＂beef, lean＂, horse]`, with the
   full-width U+FF02, serves `＂beef`, `lean＂` and `horse`. So it goes with `〝beef, lean〟` (U+301D)
   and `‟beef, lean”` (U+201F). Few keepers will type these.

These files are accepted today, so rejecting them would be an exception to rules 9 and 11.

**For the owner to decide.** These follow README.md, but could hurt an animal. Each exits with 0 and
gives no warning. The last review's four are still open.
1. **A date that's written with its weekday becomes a weekly fast.** `fast on Tuesday, 2027-01-05`
   is a common way to write one day, but the animal then fasts every Tuesday. The same words before
   `feed` are rejected. Should a fast be rejected when it lists a date right after its own weekday?
2. **A fast inside a rotation gets a box and the supplements.** `feed [rat, fast]` is rejected, with
   a message that it needs quotes. With those quotes and `add calcium`, every second row says
   `[ ]  Pip  fast  + calcium`. Should the message point to `fast on`, or a rotation allow a fast?
3. **A number after `#` and a space is dropped, with the rest of its line.**
   `feed Mazuri # 5663 with 2 eggs` serves only `Mazuri`, and `add vitamin # 12, 5 ml` shows only
   `+ vitamin`. Should a comment that follows a meal be allowed to begin with a digit?
4. **An apostrophe closes a single quote.** `feed ['goat's milk, warm', hay]` serves `'goat's milk`,
   then `warm'`, and then `hay`. The ticket on slips asked for just that rule. Should it stay?
