# Notes

## Open questions about the spec
- **Should a quote that someone forgot to close be refused too?** If one row has `"Bolt` and a later
  one has a ditto mark or `1/2"` in that column, they're valid CSV for one long cell. The later row
  then vanishes, and the first takes its amounts. It's read that way, since the owner's rule for
  ditto marks leaves other cells with line breaks alone. Rule 7 is taken not to cover it, as the
  open quote is at fault. The alternative is to refuse every cell that has a line break.

## Rules that must always hold
1. Every match adds up exactly to the declaration, in both units and cents.
2. No match uses an invoice line twice, even if its two rows differ in leading zeros or in encoding.
3. Every match is counted once, even when different sets of lines have equal totals.
4. A match is called unique only when the completed search found no other.
5. A line is called common only if it's in every match, listed or not, and no such line is left out.
6. No amount is rounded or guessed. If it can't be read exactly, it's refused.
7. A bare ditto mark never makes a row vanish or take another row's amounts.
8. Two different lines are never refused as one.

## Other rules
The owner has settled these six:
- "About forty" lines means up to 48, and more are refused.
- The halves are equal in work, and needn't have equal numbers of lines.
- The first 50 matches are listed, unless the user asks for another number or for all.
- A quantity may have three decimal places, since goods are also declared by weight or length.
- A line may be negative, for a credit note or a return.
- A declaration whose quantity and value are both zero is refused, so every match has a line.

The rest:
- Two lines with equal amounts are different lines, so swapping one for the other is another match.
- A line whose quantity and value are both zero can join any match, so it doubles the count.
- Invoice and line numbers are shown and compared without invisible characters or the spaces around
  them, and with one plain space for any gap inside them.
- Line 2 of invoice A#1 and line 1#2 of invoice A are different, though both are shown as A#1#2.
- Empty rows are skipped, even above the headings. Any other row needs a cell for each heading, with
  the four that are read filled in. So a row of totals with no line number is refused.
- In the rule for ditto marks, tabs, no-break spaces and invisible characters count as spaces, and a
  lone CR ends a line. It covers the headings and empty rows too.
- A file is refused if it has no lines, or names one of the four columns twice.
- A message's row number counts the lines of the file, so it's higher than a spreadsheet's if an
  earlier cell has a line break.
- An amount has at most 14 digits before the point, so that no sum can overflow.
- A comma in an amount can only be between thousands. 12,50 is refused, and so is an exponent.
- Matches that end on an earlier line of the file are listed first.
- A unique match is always shown, even with `--limit 0`.
