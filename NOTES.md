# Notes

## Rules that must always hold
1. From the start of its diet to any end, an animal gets a meal on every day that isn't a fast.
   Nothing is served on any other day, not even a supplement. A fast is a dated one, or a weekly one
   that's in force and that no special meal lifts.
2. A rotation moves on only when it is served, so it never skips or repeats a meal while it's in
   use. The outermost rotation waits too. A change's menu begins at its first entry.
3. A date's meal is the same whichever range is printed.
4. A fast on a date beats a special meal, which beats the weekday's rule in force, which beats the
   usual menu in force. A change replaces only what it names, until a later-dated one names that
   too. Rules that this order can't settle are rejected with their line numbers, and no sheet is
   printed.
5. Adding a change, a special meal or an end never alters the sheet for a day before its first date,
   if the file is still accepted.
6. A supplement never changes which meal an animal gets, on that day or any other.
7. From the start to any end, each supplement's line shows exactly once on every day that it names,
   in the order of the lines: given at the end of a meal's row, or noted as not given on a fast. A
   plain `add` shows only with a meal.
8. A meal in straight double quotes is never rejected as a slip, and is served whole. Otherwise,
   these slips are always syntax errors:
   - a `fast on` line that names both a date and its weekday
   - a line inside `[ ]` that begins with the word `add`
   - a name, a meal or a supplement in which a double quotation has no closing mark of its own, with
     any of the marks that README.md lists

## Other rules
- "Today" is the date in the machine's time zone.
- Two names are the same animal if they differ only in case, in how an accent or a space was typed,
  or in invisible characters. Case follows Unicode's default rules, which don't pair Turkish İ with
  i.
- Fasts on dates may overlap each other and another line's weekly fasts, since they agree.
- If a fast names the weekdays of several of its dates, the message shows the first that's written,
  which needn't be the earliest.
- A change that's dated on the start replaces an undated line, and doesn't conflict with it.
- Each exception line has its own rotation, which its weekdays share.
- A comma between two digits of any script is rejected outside quotes, so that `1,5 kg` can't become
  two meals.
- Double quotation marks are printed, apart from straight ones around a whole name or meal.
- A mark is at the front of a word if only double quotation marks come before it. A mark can close
  only the innermost open quotation, so `gel "big “6" smelt”` is rejected.
- For quotations, letters and digits may be of any script, but a fraction such as `½` is neither.
- Quotes can't hold a straight double quote, so a meal that needs them has to write inches another
  way, such as `2”`.
- Names aren't checked for slips, apart from an open double quotation.
- Parentheses and braces are paired separately, so `(a {b) c}` is a meal.
- A meal with several faults gets the message for the first of these: an open double quotation mark,
  a wrong first word, a later word's `#`, its first schedule, and an open `(`, `{` or single quote.
  A wrong first word that begins a schedule, as in `feed on Sunday 1 rat`, gets the schedule's.
- The message for a supplement's schedule always shows `on Sunday add ...`. If that schedule has a
  date, it also shows how to write dates with `on`, even after `from` or `end`.
- The file is UTF-8. Control and text direction characters are rejected, apart from tabs, which
  count as spaces, and LF or CR LF line ends.
- An invisible character, such as a zero-width space or a soft hyphen, is rejected at the start of a
  line and after a space, a digit or any ASCII character. Elsewhere it's kept, since emoji and some
  scripts need it. The file may begin with a byte-order mark.
- Reading stops at the first syntax error. Otherwise all conflicts and missing lines are reported
  together, in line order.
- A line is reported once for each weekday that it conflicts on, against the first line that names
  that weekday from the same date, even if that line is in conflict too. Any other clash is reported
  once, against the first line that it clashes with.
- A fast, a change, a special meal, a supplement or an end that's dated before the start is reported
  once for that, against the diet's first `start` line. If it also clashes with another line, that's
  reported first.
