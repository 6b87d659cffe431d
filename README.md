# Invoice Combination Finder

Customs staff sometimes have a declared quantity and value, but no record of which invoice lines the
declaration covered. Given up to 48 candidate lines, this command finds every set of them that adds
up to the declaration exactly, in both units and cents. Such a set is called a match. The command
says whether the match is unique, and if there are several, which lines they all have.

## Finding a declaration's lines
Put the candidate lines in a CSV file. This is sample.csv, which comes with the project:

    invoice,line,description,quantity,value
    F-1041,1,Wire harness,500,"6,250.00"
    F-1041,2,Connector,1200,414.00
    F-1042,1,Relay,300,871.50
    F-1042,2,Connector,800,276.00
    F-1043,1,Connector,400,138.00
    F-1043,2,Fuse box,150,"2,804.25"
    F-1044,1,Relay,250,726.25
    F-1044,2,Connector,1200,414.00

From the top of the project, build the program, and give it the file and the declaration:

    stet build -o tmp/invoice-finder
    tmp/invoice-finder sample.csv --quantity 2000 --value 7,535.50

It prints this report, in which `F-1041#2` means line 2 of invoice F-1041:

    Declared: quantity 2,000, value 7,535.50
    Searched every combination of 8 lines.

    Ambiguous: 3 matches.

    Lines in every match:
      Line      Quantity     Value
      F-1041#1       500  6,250.00
      F-1042#1       300    871.50

    Lines in only some matches:
      Line      Quantity   Value
      F-1041#2     1,200  414.00
      F-1042#2       800  276.00
      F-1043#1       400  138.00
      F-1044#2     1,200  414.00

    Matches:
      1. F-1041#1, F-1041#2, F-1042#1
      2. F-1041#1, F-1042#1, F-1042#2, F-1043#1
      3. F-1041#1, F-1042#1, F-1044#2

The first 50 matches are listed, unless you give `--limit N` or `--all`. The count and the two tables
always cover every match. The exit code is 0 if there's a match, 1 if there's none, and 2 for bad
input or lost output.

## Narrowing the matches
If you already know something about the declaration, give any of these conditions.

| Option | A match has |
|-|-|
| `--with NAME` | all of these lines |
| `--without NAME` | none of these lines |
| `--whole-invoices` | all of an invoice's lines or none, once those in `--without` are set aside |
| `--max-lines N` | at most N lines, from 1 to 48, counting credits, zero lines and those in `--with` |

A NAME is one line, as in `F-1041#2`, or an invoice number, which means all its lines. You may repeat
`--with` and `--without`. In this example, `-q` and `-v` are short for `--quantity` and `--value`:

    tmp/invoice-finder sample.csv -q 2000 -v 7535.50 --with F-1041 --without F-1043#1 --max-lines 4

The report then states what was assumed:

    Declared: quantity 2,000, value 7,535.50
    Searched every combination of 8 lines.

    Conditions:
      With: F-1041#1, F-1041#2
      Without: F-1043#1
      At most 4 lines
    Matches without these conditions: 3

    Unique match under these conditions.

    Lines in the match:
      Line      Quantity     Value
      F-1041#1       500  6,250.00
      F-1041#2     1,200    414.00
      F-1042#1       300    871.50

The count, the tables, the list and the exit code go by just the matches that meet every condition.
A NAME is refused if it fits nothing, or more than one invoice or line, as it can when a number has a
`#`. So is a line that's both required and ruled out. Other conditions that can't be met give no
match. The whole file is still checked, and lines that are ruled out count toward its 48.

## Writing the file
The program reads the file that you name, or else standard input. It refuses more than 48 lines.
- The first row names the columns `invoice`, `line`, `quantity` and `value`, or `factura`, `partida`,
  `cantidad` and `valor`, in any order. Other columns are ignored.
- The value is the whole line's, not the price of a unit. It has to be in the declaration's currency,
  since a `currency` column is ignored too.
- Write amounts as `1234.5` or `"$1,234.50"`, with a minus sign first for a credit or a return. This
  page calls that our style. A quantity may have three decimal places, and a value two.
- Leave the `$` off on the command line, where the shell would take it for a variable.

**Files with semicolons,** such as suppliers in Europe and Brazil send, are read as they come. If the
headings name all four columns only when they're divided at semicolons, every row is divided there. A
comma then needs no quotes, and a quoted cell may have a semicolon. Such a file has all its amounts in
our style, as in `6,250.00`, or all in the swapped style, as in `6.250,00`. The minus sign, the `$` and
the limits on digits are the same in both. Files with commas, `--quantity` and `--value` take only our
style, and reports are written in it.

## What's proved, and what's only tested
**These are proved,** for any lines, declaration and conditions, in a run that finishes:
- The count is the number of sets of the lines that add up to the declaration and meet every
  condition. None is missed or counted twice. The count without the conditions is right too.
- The verdict is "Unique match" exactly when there's one such set, and "No match" exactly when there's
  none. After a report, the exit code is 1 if there's none, and otherwise 0.
- The two tables are given the right lines, going by all the matches, listed or not.
- The search uses the lines, the declaration and the conditions that were read. Each condition gets a
  row above the verdict, and those two verdicts end in "under these conditions" exactly when there
  are any.
- The amounts that were found in an accepted file were all read in one style, which is ours if it has
  commas. If it has semicolons, the other style either doesn't fit or gives the same amounts, and
  [two-way amounts](#two-way-amounts) alone didn't settle it. That doesn't prove that the style is
  the one the supplier meant.
- No line that's read has a line number that looks like a total, or an invoice number with no letter or
  digit.
- The table of counts for lines at about one price is never over 16 MB. No other limit on memory is
  proved.

**The list of matches is checked on every run.** Before a match is printed, it's added up again, tested
against the conditions, and has to come after the one before it. The program stops if one doesn't pass,
or if the matches run out early. It's proved that a list that finishes has only real matches, each once
and with no line used twice, and that only the limit leaves any out.

**The rest is only tested:**
- Tests cover reading the file and the command line. That includes accepting a good file, finding its
  amounts, never rounding one or reading a two-way value as decimals, and telling which lines a NAME
  or an invoice has. It also includes recognizing two-way amounts, totals, letters, ditto marks and
  repeated lines. The proofs take each row that was read to be a different line.
- They compare the list with trying every combination for up to 17 lines, or 13 with conditions, and
  with plain searches or known answers for larger files.
- They check how the report is worded and printed, that lost output exits with 2, that 40 lines with
  conditions take under 10 seconds, and that no run hangs or stops at a check such as an overflow.

To see what the main proof says, read the claim on `Matches` in src/search.stet, and
`Conditions.allow` in src/conditions.stet. These commands run all the proofs and tests:

    stet prove --thorough
    stet test --thorough --scripts

## Unusual input
### Two-way amounts
An amount is two-way if its only comma or point could mark either decimals or thousands, as in `6.250`
or `12,345`. The amounts `0.125`, `6250.000` and `6.2500` can only have decimals.
- A two-way quantity is read in the style of its file, so `1.200` is 1.2 in ours.
- A two-way value is refused wherever its mark would be read as decimals, even if it ends in zeros.
  So `6.250` is refused in a file with commas, beside `414.00`, and as `--value`. Write `6250` or
  `6.25`, whichever is meant. Other extra zeros are read.
- A two-way amount never settles the style of a file with semicolons. If such a file has any, and no
  other amount with a comma or point, it's refused, and the message names the first. Write any one
  value with its cents as the supplier would. For `1.200`, that's `414,00` if the supplier means
  thousands, or `414.00` if decimals. For `1,200`, it's the other way round.
- A file that fits neither style, such as one that mixes them, is refused. The message may name a good
  row, such as one with `414.00` below `6.250`.

### Repeated lines
Two rows are the same line when their invoice numbers agree and their line numbers agree. The second is
then refused, whatever its amounts. A number that has only the digits 0 to 9 is compared without its
leading zeros, though reports show them. Any other is compared as text, ignoring case. A NAME is
compared in the same way, so `f-1041#02` means F-1041#2, and 41 and 0041 are one invoice.
- If 1 and 001 really are different lines of one invoice, give one of them another number.
- A line that's written in two other ways isn't noticed as a repeat, so a match can use both rows.
  F-001 and F-1 differ, as do 1.1 and 1.10, or a long number and a spreadsheet's 1.23E+22 for it.
- This misleads the conditions too. An invoice number that's written in two ways counts as two
  invoices, and two numbers that a spreadsheet saved alike count as one.

### Totals
A row is refused if its line number contains "total", in any case, as in `SubTotal:`, since a match
could count its goods twice. That word in another column changes nothing. A total under another word,
such as `Suma`, is still read as a line, so take such rows out first.

### Ditto marks and quotes
CSV takes a bare `"` for the start of a long cell, which would merge rows. So a file is refused if a
quoted cell, in any column, runs over more than one line, and its opening quote is followed, apart from
spaces, by the file's separator or the end of the line. The message gives the row where the merged row
begins.
- A real cell is refused too if it starts with a line break, or has one and starts with the separator.
- Other cells with line breaks are read. So a quote that's left open, as in `"Bolt`, can still merge
  its row with a later one that has a quote, even a ditto mark. Only the count of lines shows it.
- A ditto mark that a spreadsheet saved as `""""` is read as the text `"`. It never stands for the
  cell above.
- A row is refused if its invoice number has no letter or digit, of any alphabet, as with a saved `"`,
  a curly `”` or a dash. Write the number out.
- A word such as `idem` is still read as an invoice number of its own, so its row escapes the
  conditions on the invoice above.

### Encodings
Each line of the file is read as UTF-8 if it's valid UTF-8, and otherwise as Windows-1252. The five
bytes that Windows-1252 leaves undefined are read as in Latin-1, and shown as U+FFFD. A line's numbers
can be garbled, and a repeat of it missed, if it's in another encoding such as Mac Roman, or mixes the
two. So can those of a line in Windows-1252 that happens to be valid UTF-8, as when it's all ASCII apart
from `Ñ–`.

### Other limits
- A file that's cut off in its last value is read, with what's left of that value.
- An unquoted `1,250.00` is read as two cells. If the second fills a missing last cell, the row is
  accepted, and the amount is taken to be 1.
- A file is refused if it's in UTF-16, starts with a row of `sep=;`, has amounts with `€` or `R$`, or
  has an unquoted inch mark, as in `Pipe 2"`.

## Speed
bench/backlog.py writes a backlog of 66 declarations, which took about 75 ms in all, and at most
1.2 MB. The table gives the mean time for a whole run, on one core with AVX-512.

| Lines | Many prices | One price | Round packs at one price |
|-|-|-|-|
| 40 | 1.0 ms | 0.8 ms | 0.5 ms |
| 48 | 13 ms | 1.2 ms | 0.5 ms |

Files are slowest when the prices differ, and yet most subsets tie or most lines have exactly one
price. In trials of such files, 40 lines took up to 0.3 s and 30 MB, and 48 took up to 1.4 s and
350 MB.

With conditions, they're slowest when `--max-lines` is high and most subsets tie. In trials, 40 lines
took up to 0.6 s, and 48 took up to 9 s. Files that a review made to be slow took up to 1.2 s for 40
lines, and 13 s for 48.

## How it works
The subsets of one half of the lines go into a hash table by their totals, and each subset of the
other half looks up what it still needs. Subsets with equal totals share a slot, so billions of
matches can be counted without being listed. The halves are chosen to be equal in work, and not in
lines. The table takes one of two forms.

- **If the lines all have about one price,** their totals have a small perfect hash. The table is
  then a count for each key, which is filled a line at a time.
- **Otherwise** the hashes are divided into slices, and searched a slice at a time, in the
  processor's cache. Subsets that have already gone past the declaration are skipped, and a Bloom
  filter keeps out of the table those that nothing needs.

A search by slices holds up to 16,384 matches. Any others are listed by searching again.

Conditions get a second search, by slices. It leaves out the lines that are required or ruled out,
and treats a whole invoice as one line. With `--max-lines`, subsets share a slot only if they also
have equally many lines.

| Files in src/ | What they have |
|-|-|
| main.stet, report.stet | The command line and the report |
| invoices.stet, rows.stet, problems.stet | Reading a file's lines, its CSV rows and headings, and why it's refused |
| amounts.stet, styles.stet | Reading an amount, and choosing a file's style |
| encoding.stet, visible.stet | Decoding text, and leaving out what can't be seen |
| line_keys.stet, line_names.stet | What makes two lines the same, and which lines a NAME means |
| conditions.stet | What the conditions mean, and which lines they keep together |
| search.stet, batches.stet | Choosing the search, and listing and checking its matches |
| key_search.stet, tally.stet | The search for one price, and its common lines |
| keys.stet, count_table.stet | Its perfect hash and its table |
| slice_search.stet, hashing.stet, totals_table.stet | The search by slices, its hash and its table |
| weights.stet, half.stet, inner.stet, filter.stet | Ruling subsets out, listing a slice of them, and filtering it |
| line_sets.stet, tuning.stet | Sets of lines, and the sizes that were chosen by timing |
| proofs/ | The lemmas and the terms that they use, none of which is compiled |

This prints a source file without its proofs:

    stet doc src/key_search.stet --code
