# Invoice Combination Finder

Finds which invoice lines add up to a customs declaration, exactly, in both units and cents. It says
whether the match is unique, and lists the matches and the lines that are common to all of them.

    stet build -o tmp/invoice-finder
    tmp/invoice-finder sample.csv --quantity 2000 --value 7,535.50

That prints:

    Declared: quantity 2,000, value 7,535.50
    Searched every combination of 8 lines.

    Ambiguous: 3 matches.

    Lines in every match:
      Line      Quantity     Value
      F-1041#1       500  6,250.00
      F-1042#1       300    871.50

    Lines in only some matches:
      Line      Quantity   Value
      F-1041#2     1,200  414.00
      F-1042#2       800  276.00
      F-1043#1       400  138.00
      F-1044#2     1,200  414.00

    Matches:
      1. F-1041#1, F-1041#2, F-1042#1
      2. F-1041#1, F-1042#1, F-1042#2, F-1043#1
      3. F-1041#1, F-1042#1, F-1044#2

The first 50 matches are listed, unless you give `--limit N` or `--all`. The count and the two tables
always cover every match. The exit code is 0 if there's a match, 1 if there's none, and 2 for bad
input or lost output.

## Input
Give it up to 48 lines, as comma-separated values in a file or on standard input.
- The first row names the columns `invoice`, `line`, `quantity` and `value`, or `factura`, `partida`,
  `cantidad` and `valor`, in any order. Other columns are ignored.
- The value is the whole line's, not the price of a unit, and is in the declaration's currency.
- Write amounts as `1234.5` or `"$1,234.50"`, with a minus sign first for a credit. A quantity may
  have three decimal places, and a value two. Leave the `$` off on the command line, where the shell
  would take it for a variable.

## How it works
The subsets of the first half of the lines go into a hash table by their totals, and each subset of
the second half looks up what it still needs. A slot takes five bytes, and subsets with equal totals
share one, so billions of matches can be counted without being listed.

| File | What it has |
|-|-|
| src/half.stet | The totals of each subset of a half |
| src/totals_table.stet | The hash table |
| src/search.stet | The search, the count and the common lines |
| src/amounts.stet, src/invoices.stet | Reading amounts and the CSV |
| src/report.stet, src/main.stet | The report and the command line |

In trials, 40 lines took 20 to 50 ms and up to 31 MB, and 48 lines took up to 1.6 s and 470 MB.

## What's proved, checked and tested
**Checked on every run:** each match is added up again from its lines before it's printed, and the
program stops if it isn't exact.

**Proved:**
- A match that passes that check adds up in both units and cents, with each of its lines taken once.
- The verdict is "Unique match." exactly when the count is 1. The count itself is only tested.
- A lookup never takes totals for equal just because they hash alike, and the bit trick that compares
  eight tags at once agrees with comparing them one at a time.

**Only tested:** that every match is found and counted once, and that the common lines are right.
Both are compared with trying every combination, for up to 17 lines, and with answers that are known
from arithmetic, for 36 and 48. Reading the input and printing the report are only tested too.
