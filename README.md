# Invoice Combination Finder

Finds which invoice lines add up to a customs declaration, exactly, in both units and cents. It says
whether the match is unique, and lists the matches and the lines that are common to all of them.

    stet build -o tmp/invoice-finder
    tmp/invoice-finder sample.csv --quantity 2000 --value 7,535.50

That prints:

    Declared: quantity 2,000, value 7,535.50
    Searched every combination of 8 lines.

    Ambiguous: 3 matches.

    Lines in every match:
      Line      Quantity     Value
      F-1041#1       500  6,250.00
      F-1042#1       300    871.50

    Lines in only some matches:
      Line      Quantity   Value
      F-1041#2     1,200  414.00
      F-1042#2       800  276.00
      F-1043#1       400  138.00
      F-1044#2     1,200  414.00

    Matches:
      1. F-1041#1, F-1041#2, F-1042#1
      2. F-1041#1, F-1042#1, F-1042#2, F-1043#1
      3. F-1041#1, F-1042#1, F-1044#2

The first 50 matches are listed, unless you give `--limit N` or `--all`. The count and the two tables
always cover every match. The exit code is 0 if there's a match, 1 if there's none, and 2 for bad
input or lost output.

## Conditions
If you already know something about the declaration, narrow the matches by any of these.

| Option | A match has |
|-|-|
| `--with NAME` | all of these lines |
| `--without NAME` | none of these lines |
| `--whole-invoices` | all of an invoice's lines or none, once those in `--without` are set aside |
| `--max-lines N` | at most N lines, from 1 to 48, counting credits, zero lines and those in `--with` |

NAME is one line, as in `F-1041#2`, or an invoice number, which means all its lines. `--with` and
`--without` may be repeated. Numbers are compared as they are for repeated lines, below, so
`f-1041#02` is that line too, and 41 and 0041 are one invoice.

    tmp/invoice-finder sample.csv -q 2000 -v 7535.50 --with F-1041 --without F-1043#1 --max-lines 4

The report then states what was assumed:

    Conditions:
      With: F-1041#1, F-1041#2
      Without: F-1043#1
      At most 4 lines
    Matches without these conditions: 3

    Unique match under these conditions.

The count, the tables, the list and the exit code go by just the matches that meet every condition.
A NAME is refused if it fits nothing, or more than one invoice or line, as it can when a number has a
`#`. So is a line that's both required and ruled out. Other conditions that can't be met give no
match. The whole file is still checked, and lines that are ruled out count toward its 48.

## Input
Give it up to 48 lines, as CSV with commas or semicolons, in a file or on standard input.
- The first row names the columns `invoice`, `line`, `quantity` and `value`, or `factura`, `partida`,
  `cantidad` and `valor`, in any order. Other columns are ignored.
- The value is the whole line's, not the price of a unit, and is in the declaration's currency.
- Write amounts as `1234.5` or `"$1,234.50"`, with a minus sign first for a credit. A quantity may
  have three decimal places, and a value two. Leave the `$` off on the command line, where the shell
  would take it for a variable.

**Two-way amounts.** An amount is two-way if its only comma or point could mark either decimals or
thousands, as in `6.250` or `12,345`. `0.125`, `6250.000` and `6.2500` can only have decimals.
- A two-way value is refused wherever its mark would be read as decimals, even if it ends in zeros.
  So `6.250` is refused in a file with commas, beside `414.00`, and as `--value`. Write `6250` or
  `6.25`, whichever is meant. Other extra zeros are read.
- A two-way quantity is read in the style of its file, so `1.200` is 1.2 in ours.

**Semicolons.** Files from suppliers in Europe and Brazil are read as they come. If the headings name
all four columns only when they're divided at semicolons, every row is divided there. A comma then
needs no quotes, and a quoted cell may have a semicolon.
- Such a file has all its amounts in our style, as in `6,250.00`, or all with the comma and the point
  swapped, as in `6.250,00`. The minus sign, the `$` and the limits on digits are the same in both.
- A file that fits neither style, such as one that mixes them, is refused. The message gives a row.
- A two-way amount never settles the style, even if it's a value. So a file is refused if it has any,
  and no other amount with a comma or point. The message names the first. To settle the style, write
  any one value with its cents as the supplier would. For `1.200`, that's `414,00` if the supplier
  means thousands, or `414.00` if decimals. For `1,200`, it's the other way round.
- Files with commas, `--quantity` and `--value` take only our style, and reports are written in it.

**Totals.** A row is refused if its line number contains "total", in any case, as in `SubTotal:`,
since a match could count its goods twice. That word in another column changes nothing.
- A total under another word, such as `Suma`, is still read as a line. Take such rows out first.

**Ditto marks.** CSV takes a bare `"` for the start of a long cell, which would merge rows. So a file
is refused if a quoted cell, in any column, runs over more than one line, and its opening quote is
followed, apart from spaces, by the file's separator or the end of the line. The message gives the row
where the merged row begins.
- A real cell is refused too if it starts with a line break, or has one and starts with the separator.
- Other cells with line breaks are read. So a quote that's left open, as in `"Bolt`, can still merge
  its row with a later one that has a quote, even a ditto mark. Only the count of lines shows it.
- A ditto mark that a spreadsheet saved as `""""` is read as the text `"`. It never stands for the
  cell above.
- A row is refused if its invoice number has no letter or digit, of any alphabet, as with a saved `"`,
  a curly `”` or a dash. Write the number out.
- A word such as `idem` is still read as an invoice number of its own, so its row escapes the
  conditions on the invoice above.

**Repeated lines.** Two rows are the same line when their invoice numbers agree and their line numbers
agree. The second is then refused, whatever its amounts. A number that has only the digits 0 to 9 is
compared without its leading zeros, though reports show them. Any other is compared as text, ignoring
case.
- A line that's written in two other ways isn't noticed as a repeat, so a match can use both rows.
  F-001 and F-1 differ, as do 1.1 and 1.10, or a long number and a spreadsheet's 1.23E+22 for it.
- If 1 and 001 really are different lines of one invoice, give one of them another number.

**Encodings.** Each line of the file is read as UTF-8 if it's valid UTF-8, and otherwise as
Windows-1252. The five bytes that Windows-1252 leaves undefined are read as in Latin-1, and shown as
U+FFFD. These lines are misread, so a label can be garbled, and a repeat of it missed:
- One in any other encoding, such as Mac Roman, or one that mixes the two.
- One in Windows-1252 that happens to be valid UTF-8, as when it's all ASCII apart from `Ñ–`.

## How it works
The subsets of one half of the lines go into a hash table by their totals, and each subset of the
other half looks up what it still needs. Subsets with equal totals share a slot, so billions of
matches can be counted without being listed. The halves are chosen to be equal in work, and not in
lines. The table takes one of two forms.

- **If the lines all have about one price,** their totals have a small perfect hash. The table is
  then a count for each key, which is filled a line at a time.
- **Otherwise** the hashes are divided into slices, and searched a slice at a time, in the
  processor's cache. Subsets that have already gone past the declaration are skipped, and a Bloom
  filter keeps out of the table those that nothing needs.

A search by slices holds up to 16,384 matches. Any others are listed by searching again.

Conditions get a second search, by slices. It leaves out the lines that are required or ruled out,
and treats a whole invoice as one line. With `--max-lines`, subsets share a slot only if they also
have equally many lines.

| File | What it has |
|-|-|
| src/search.stet, src/batches.stet | Choosing the search, and listing and checking its matches |
| src/conditions.stet | What the conditions mean, and which lines they keep together |
| src/key_search.stet, src/tally.stet | The search for one price, and its common lines |
| src/keys.stet, src/count_table.stet | Its perfect hash and its table |
| src/slice_search.stet, src/hashing.stet, src/totals_table.stet | The search by slices, its hash and its table |
| src/weights.stet, src/half.stet, src/inner.stet, src/filter.stet | Ruling subsets out, listing a slice of them, and filtering it |
| src/line_sets.stet, src/tuning.stet | Sets of lines, and the sizes that were chosen by timing |
| src/amounts.stet, src/encoding.stet, src/invoices.stet | Reading amounts, text, the CSV and names |
| src/report.stet, src/main.stet | The report and the command line |
| src/proofs/ | The lemmas, and the terms that they use. None of it is compiled |

`stet doc FILE --code` prints a source file without its proofs.

## Speed
bench/backlog.py writes a backlog of 66 declarations, which took about 75 ms in all, and at most
1.2 MB. These are the mean times for a whole run, on one core with AVX-512. The sample took 0.4 ms.

| Lines | Many prices | One price | Round packs at one price |
|-|-|-|-|
| 40 | 1.0 ms | 0.8 ms | 0.5 ms |
| 48 | 13 ms | 1.2 ms | 0.5 ms |

Files are slowest when the prices differ, and yet most subsets tie or most lines have exactly one
price. In trials of such files, 40 lines took up to 0.3 s and 30 MB, and 48 took up to 1.4 s and
350 MB.

With conditions, they're slowest when `--max-lines` is high and most subsets tie. In trials, 40 lines
took up to 0.6 s, even with billions of matches, and 48 took up to 9 s.

## What's proved, checked and tested
**Proved,** for any lines and declaration:
- The count is the number of sets of the lines that add up to the declaration, in both units and
  cents. None is missed or counted twice, even if others have the same totals.
- With conditions, it's the number of those sets that meet them all, and the rest of this list goes
  by those. The count without the conditions is right too.
- The verdict is "Unique match" exactly when there's one such set, and "No match" exactly when
  there's none. Either ends in "under these conditions" exactly when there are any.
- After a report, the exit code is 1 if there's no match, and otherwise 0.
- The lines that are chosen for "Lines in every match" and "Lines in only some matches" are the right
  ones, going by all the matches, listed or not.
- The search uses the lines, the declaration and the conditions that were read.
- Each of those conditions gets a row above the verdict.
- When the lines have about one price, the search never asks for a table of counts of over 16 MB. No
  other limit on memory is proved.

To check these, start with the claim on `Matches` in src/search.stet, which compares the search with
trying every set of the lines, and `Conditions.allow` in src/conditions.stet, which says which sets
meet the conditions. You needn't read the proofs of the search's shortcuts.

**Proved of a file's style:**
- If a file with semicolons is accepted, it was read whole in one style, and reading it in the other
  either fails or gives the same lines.
- If that file has a two-way amount, it also has one with a comma or point that isn't two-way.
- A file with commas is only read in our style.

That doesn't prove that the style is the one the supplier meant. Finding the file's amounts, and
telling which fit a style or are two-way, is only tested.

**Proved of a report's lines:** none has a line number that looks like a total, or an invoice number
with no letter or digit. Recognizing those, and accepting all other numbers, is only tested.

**Where the proofs stop.** Apart from those on style and on a report's lines, they start from the
amounts that were read, and end before a number, a table or a match is written out. All are about a
run that finishes. That the search never hangs, or stops at an overflow or another run-time check, is
only tested.

**Checked on every run:** finding the matches to list isn't proved. So before each is printed, it's
added up again from its lines and tested against the conditions, and has to come after the one before
it. The program stops if one doesn't pass, or if the matches run out early. It's proved that these
checks are enough: a list that finishes has only real matches that meet the conditions, each once and
with no line used twice, and only the limit leaves any out.

**Only tested:**
- That the list passes those checks, and that a shortened one has the first matches. It's compared
  with trying every combination, for up to 17 lines, and with plain searches for up to 48. Those
  cover credits, zero lines, repeated amounts, fractional quantities and very large amounts. Other
  answers are known from arithmetic. With conditions, it's compared with testing each match for up to
  13 lines, and with known answers for 40.
- Turning the options into conditions: which lines a NAME means, which rows are one invoice, and what's
  refused.
- That 40 lines with conditions take under 10 seconds.
- Reading the file and the command line. That includes accepting a good file, choosing the separator,
  never rounding an amount, never reading a two-way value as decimals, and the rules for ditto marks,
  repeated lines and encodings. The proofs take each row that was read to be a different invoice line.
- That the same lines give the same report with commas or with semicolons, in either style.
- That lost output exits with 2, whether it's a report or the help.
- How the counts, the named lines, the tables and the list are worded, and that each part of the
  report is printed once it's made.
