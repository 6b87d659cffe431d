# Notes

## Open questions about the spec
None.

## Rules that must always hold
1. Every match adds up exactly to the declaration, in both units and cents.
2. No match uses an invoice line twice, even if its two rows differ in leading zeros or in encoding.
   Two different lines are never refused as one.
3. Every match is counted once, even when different sets of lines have equal totals.
4. A match is called unique only when the completed search found no other.
5. A line is called common only if it's in every match, listed or not, and no such line is left out.
6. The matches under some conditions are exactly those of the matches without them that meet every
   condition. Rules 3 to 5 then go by those matches, and the report states every condition that was
   given, even one that rules nothing out.
7. No amount is rounded or guessed, and one that can't be read exactly is refused. So a two-way
   amount, such as 6.250 or 12,345, never settles a file's style, and a two-way value is never read
   as decimals, in a file or in `--value`.
8. A file whose headings name all four columns when divided at commas is divided at commas, and takes
   only our style of amounts, whatever semicolons it has.
9. A report on a file with semicolons is the one that the same lines give in a file with commas.
10. A bare ditto mark never makes a row vanish or take another row's amounts. This doesn't cover a
    quote that's left open, a limit that the owner accepts and README.md gives.
11. A row whose line number contains "total", in any case, never reaches a report. It's refused as a
    total, even if its other cells are blank.
12. A row whose invoice number has no letter or digit, of any alphabet, never reaches a report. Any
    numeral counts as a digit, even a Roman or a circled one. Invisible letters don't count, and nor
    do modifier letters that are in no alphabet, such as U+02BA, a double prime.

## Other rules
**Rows**
- Empty rows are skipped, even above the headings. That goes by the file's own separator, so `,,,`
  isn't empty in a file with semicolons.
- Any other row needs a cell for each heading, with the four that are read filled in.
- A file is refused if it has no lines, or names one of the four columns twice.
- If neither commas nor semicolons give all four headings, the message goes by whichever gives more
  of them, or by commas in a tie.
- In the rule for ditto marks, tabs, no-break spaces and invisible characters count as spaces, and a
  lone CR ends a line. It covers the headings and empty rows too.
- A message's row number counts the lines of the file, so it's higher than a spreadsheet's if an
  earlier cell has a line break.

**Amounts**
- An amount has at most 14 digits before the point, so that no sum can overflow.
- In our style a comma can only be between thousands, and in the swapped style a point. So 12,50 and
  0,125 fit only the swapped style. An exponent fits neither.
- The declaration and the conditions never help to choose a file's style.
- A declaration whose quantity and value are both zero is refused, so every match has a line.

**Lines and names**
- Invoice and line numbers are shown and compared without invisible characters or the spaces around
  them, and with one plain space for any gap inside them.
- Line 2 of invoice A#1 and line 1#2 of invoice A are different, though both are shown as A#1#2.
- A NAME is tried as an invoice, and as a line at each of its #s. A blank number fits nothing, so
  `A#` names neither invoice A nor its line 0.
- An option other than `--with` and `--without` is refused if it's given twice.

**Which fault is named**
- A fault in the file is reported before one in a NAME, and that before a line that's on both sides.
- If a file fits neither style, the message names the first amount by which both are ruled out.
- A file's other faults are reported before an unclear style, unless it has two-way values with both
  marks. Of two two-way amounts in one row, the quantity is the first, whatever the columns' order.

**Reports**
- A line whose quantity and value are both zero can join any match, so it doubles the count.
- Matches that end on an earlier line of the file are listed first.
- A unique match is always shown, even with `--limit 0`.
- "With" shows just the lines that were named, and not those that `--whole-invoices` brings along.
