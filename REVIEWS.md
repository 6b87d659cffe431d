# Reviews

## 2027-01-08, of 7785a7b
One bug, in reading amounts. None in the search.

**What I tried**
- 65,000 files of up to 17 lines, with both separators, both styles and all four conditions. The count,
  the tables and the list always agreed with trying every combination.
- 33,000 files of 30 to 48 lines, with ties, credits, zero lines and the largest amounts, for panics
  and time. None panicked, and the slowest took 9.4 s. Listing all 21,584 matches of that file under
  `--max-lines 21` took 18 s.
- 30,000 damaged files. None panicked, or was refused after printing.
- By hand: ditto marks, encodings, repeated headings, links, pipes, closed or full output, and a
  report piped back in.

### Bug: a value such as `6.250` is read as 6.25, and gives a false "Unique match."
With `-q 500 -v 6250`:

    invoice;line;quantity;value
    F-1;1;500;6.250
    F-1;2;20;414.00
    F-2;1;500;6250

- **Right:** exit 2, with a row. README.md says that a value can't have three decimal places, so
  `6.250` fits only the swapped style. `414.00` fits only ours, so the file mixes them. With `6.251`
  it is refused.
- **It did:** print "Unique match." of F-2#1, and exit 0. F-1#1 was taken as 6.25, which the report
  doesn't show. `6,250` with `414,00` does the same. Round values like these are common.
- **Also:** with `414` for `414.00`, README.md has the file read in the swapped style, as it is with
  `6.251`. It's refused: "the value could have decimals or thousands". That's safe, and a test expects
  such a refusal, but README.md says otherwise.

A file with commas also reads the value `6.250` as 6.25, and the ticket says that its report must stay.

### For the owner to decide
I saw each of these give a misleading verdict with no warning. README.md or NOTES.md names the gaps
behind the first five. A `/` divides rows.
1. **Values with three decimal places can make a file 1,000 times too large.** With
   `F-1;1;2,500;12,345 / F-1;2;10,000;414,000`, `-q 10 -v 414` gives "No match." The value `12,345`
   isn't refused, but makes every comma a thousands mark. Should that alone settle the style?
2. **An open quote merges rows** (settled for commas). `F;2;"Bolt;20;250 / F;3;Pipe 2";30;475` gives a
   unique match of F#2 with line 3's amounts. So do the descriptions `", zinc` and `"`, which are both
   ditto marks, and are refused in a file with commas.
3. **A ditto mark that's saved as an invoice number escapes the conditions.** With
   `F-1;1;10;100 / """";2;20;250`, line 2 is a unique match despite `--without F-1`, and line 1 alone
   is one under `--whole-invoices`. Should such an invoice number be refused?
4. **A line that's written two ways is used twice** (settled). Invoices `F-001` and `F-1`, or `AÑO` in
   UTF-8 and in Mac Roman, give a unique match of both rows.
5. **The shell turns `-v $1234.50` into 234.50,** which gives "No match." Only "Declared" shows it.
6. **A file that's cut off in its last value is read.** If the second of two equal lines ends at `41`
   for `414,00`, the first is a unique match. Only the missing line end shows it, and CSV allows that.
7. **Two slips in a row can cancel.** Under `invoice,line,quantity,value,note`, the typed row
   `F,2,20,1,250.00` has no quotes and no note. Its value is read as 1.00.
