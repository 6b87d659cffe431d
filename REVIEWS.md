# Reviews

## 2027-01-08, of 7785a7b
One bug, in reading amounts. None in the search.

**What I tried**
- 65,000 files of up to 17 lines, with both separators, both styles and all four conditions. The count,
  the tables and the list always agreed with trying every combination.
- 33,000 files of 30 to 48 lines, with ties, credits, zero lines and the largest amounts, for panics
  and time. None panicked, and the slowest took 9.4 s. Listing all 21,584 matches of that file under
  `--max-lines 21` took 18 s.
- 30,000 damaged files. None panicked, or was refused after printing.
- By hand: ditto marks, encodings, repeated headings, links, pipes, closed or full output, and a
  report piped back in.

### Bug: a value such as `6.250` is read as 6.25, and gives a false "Unique match."
With `-q 500 -v 6250`:

    invoice;line;quantity;value
    F-1;1;500;6.250
    F-1;2;20;414.00
    F-2;1;500;6250

- **Right:** exit 2, with a row. README.md says that a value can't have three decimal places, so
  `6.250` fits only the swapped style. `414.00` fits only ours, so the file mixes them. With `6.251`
  it is refused.
- **It did:** print "Unique match." of F-2#1, and exit 0. F-1#1 was taken as 6.25, which the report
  doesn't show. `6,250` with `414,00` does the same. Round values like these are common.
- **Also:** with `414` for `414.00`, README.md has the file read in the swapped style, as it is with
  `6.251`. It's refused: "the value could have decimals or thousands". That's safe, and a test expects
  such a refusal, but README.md says otherwise.

A file with commas also reads the value `6.250` as 6.25, and the ticket says that its report must stay.

### For the owner to decide
I saw each of these give a misleading verdict with no warning. README.md or NOTES.md names the gaps
behind the first five. A `/` divides rows.
1. **Values with three decimal places can make a file 1,000 times too large.** With
   `F-1;1;2,500;12,345 / F-1;2;10,000;414,000`, `-q 10 -v 414` gives "No match." The value `12,345`
   isn't refused, but makes every comma a thousands mark. Should that alone settle the style?
2. **An open quote merges rows** (settled for commas). `F;2;"Bolt;20;250 / F;3;Pipe 2";30;475` gives a
   unique match of F#2 with line 3's amounts. So do the descriptions `", zinc` and `"`, which are both
   ditto marks, and are refused in a file with commas.
3. **A ditto mark that's saved as an invoice number escapes the conditions.** With
   `F-1;1;10;100 / """";2;20;250`, line 2 is a unique match despite `--without F-1`, and line 1 alone
   is one under `--whole-invoices`. Should such an invoice number be refused?
4. **A line that's written two ways is used twice** (settled). Invoices `F-001` and `F-1`, or `AÑO` in
   UTF-8 and in Mac Roman, give a unique match of both rows.
5. **The shell turns `-v $1234.50` into 234.50,** which gives "No match." Only "Declared" shows it.
6. **A file that's cut off in its last value is read.** If the second of two equal lines ends at `41`
   for `414,00`, the first is a unique match. Only the missing line end shows it, and CSV allows that.
7. **Two slips in a row can cancel.** Under `invoice,line,quantity,value,note`, the typed row
   `F,2,20,1,250.00` has no quotes and no note. Its value is read as 1.00.

## 2027-01-08, of 037b085
A second review, of what the first left out. No new bug. The one above, with `6.250`, is still there.

**What I tried**
- 5,600 files of 18 to 48 lines, with and without conditions, against a separate search. The whole
  report always agreed, including the order of up to 40,000 listed matches. Over 1,400 had more matches
  than a search holds. Another 188 agreed under valgrind, without AVX-512 and with no memory error.
- 224,000 small files against a separate reader, with odd amounts, quoting, column orders, a CSV inside
  a cell, and NAMEs with `#`, zeros or accents. The amounts, the named lines, the refusals and the row
  given for a wrong or unclear style all agreed. That reader allowed extra zeros, as in `6.250`.
  The 74,000 with commas gave the same output as 5529596, from before semicolons were read.
- 18,000 files that were made or mutated to be slow, such as those whose first matches end late. With
  `--max-lines`, 40 lines took up to 1.2 s and 48 up to 17 s (13 s on an idle machine), where
  README.md's trials have 0.6 s and 9 s. The slowest had 32 equal lines mixed with 11 credits, and
  5 larger lines last. Without conditions, none took over 1.4 s.
- By hand: odd options, negative declarations, a million empty rows, 16,384 columns, signals, slow
  pipes, a limit on the output's size, a file replaced during a run, and listing 20 million matches.

### For the owner to decide
I saw the first five give a misleading verdict with no warning. A `/` divides rows.
1. **Following the program's own advice can give a false unique match.** With `-q 1200 -v 414`,
   `F-1;1;1.200;414 / F-2;1;800;276 / F-2;2;400;138` is refused: "write one value with its cents, as in
   414.00 or 414,00". Staff who write `414.00`, their own style, turn 1.200 into 1.2. They get a unique
   match of F-2's lines, in a report that doesn't show F-1#1. With `414,00` there are two matches. Only
   README.md says to use the supplier's style. Should the message say what each choice means?
2. **A subtotal is read as a line if it has anything in the line column.** With
   `A,1,5,10 / A,2,7,20 / A,Total,12,30`, `-q 17 -v 40` gives a unique match of A#1 and A#Total, which
   counts line 1's goods twice. `-q 12 -v 30 --whole-invoices` gives no match, though that's invoice A.
3. **The gaps in comparing invoice numbers also reach the conditions,** though README.md warns only of
   repeats. With `F-1,1,5,10 / F–1,2,7,20`, where the second has a long dash, line 2 alone is a unique
   match under `--without F-1` or `--whole-invoices`. The other way round, two long numbers that a
   spreadsheet saved as `1.23E+22` become one invoice, and `--whole-invoices` loses a match.
4. **The declaration takes extra zeros too.** `-v 6.250`, as a European supplier writes 6250, is read as
   6.25 and gives "No match.", while `-v 6.251` is refused. Only "Declared" shows it. This is best
   settled along with the bug above.
5. **Currencies are added together.** README.md asks for one currency, but a `currency` column is
   ignored like any other, so 10 EUR and 20 USD are a unique match for a value of 30.
6. **Some exports are refused with "the first row has no column named invoice",** though the headings
   look right in a spreadsheet: one in UTF-16, or one that starts with Excel's `sep=;` line. That's
   safe, but staff may go on retyping them, as they may files with `€` or `R$`, which are refused too.
