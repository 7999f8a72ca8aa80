# Reviews

## 2027-01-06, of fb93cc6

**No bug found.** Tried on the built tool:
- 8,000 random diets with every kind of line, in any order, against a day-by-day model written for
  this review. They ran over random ranges in the years 1 to 9999, with leap days. All 5,673 that
  were accepted gave the model's sheets, and the model rejected the rest too.
- 6,000 damaged files, including one cut short at every byte. None panicked, and no rejected one
  printed a sheet.
- About 130 files written by hand: text that looks like a rule, quotes, comments, hidden characters,
  names that are nearly the same, and supplements that meet fasts, the start and the end.
- Wrong command lines, time zones, a link, a slow pipe, a doubled file, a file replaced during a
  run, a sheet piped back in, and full or closed output.
- A year for 1,000 animals with 20 years of changes each, 200,000 animals, a rotation a million wide
  or deep, and every date there is. None took more than about 3 s.

**For the owner to decide.** These follow README.md, but could hurt an animal. Each exits with 0 and
gives no warning. The diets start on Monday 2027-01-04.
1. **A dose that falls on a fast is left out.** With `fast on 2027-01-05` and
   `on 2027-01-05 add antibiotic`, that row says only `FAST: serve nothing`. With `fast on Monday`
   and `on Monday add calcium`, the calcium is never given at all. Should a supplement that names a
   fasting day be shown, or rejected? NOTES.md has this as its open question.
2. **An `add` line inside `[ ]` becomes a whole day's meal.** This gives herring, smelt, and then a
   day with only `add 1 thiamine tablet`. The last ticket requires that, since the file was accepted
   before. Should it be rejected when `add` begins the line?

       feed [
         herring,
         smelt,
         add 1 thiamine tablet
       ]

3. **A supplement whose schedule isn't one of the listed slips is given daily.**
   `add antibiotic until 2027-01-05` is still on the sheet in June, and `add calcium on Mon-Fri` is
   there on Saturday. So it goes with `on Tues`, `on Mon/Wed` and `every Monday`. The row does show
   those words. You asked for no more guessing about meals: does that hold for doses too?
4. **A year that's mistyped forward goes unnoticed.** `on 2072-01-12 add wormer` is accepted even
   with `end 2027-06-30`, though it can never take effect. Should a supplement after the end be
   rejected, as one before the start is?
