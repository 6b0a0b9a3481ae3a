# Reviews

## 2027-01-06, at 5f42026
One small bug, and no wrong price outside the known gaps below.

### What I tried
- 60,000 random parcels by up to three random tariffs, against a separate model in exact fractions,
  with roundings in any order, charts, ties, cells that span lines and repeated headers. Each price,
  service, zone, heading, total and exit code agreed, and the list's reasons were the report's.
- By hand: odd numbers, postcodes and tariff lines, control characters, Latin-1, stray quotes, lone
  CRs, joined and cut-off files, links, pipes, a closed output, and the list fed back in.
- 100,000 parcels by three tariffs of 20,000 entries took 3 s, or 12 s with 1,120 bands each. A
  100,000-digit weight, 16,000 columns and a million empty rows each took under a second.

The cases below use this tariff, with any lines that they add:

    size limit 108
    divisor 100
    zones 2 5
    up to 5 8 10
    up to 50 40 50

### Bug: a joined export's empty first row is refused as a parcel
**Input.** A sheet with an empty row above its header, saved with a byte-order mark, and joined to
another like it:

    printf '\357\273\277,,,,,\r\nid,weight,length,width,height,zone\r\nA,3,10,5,4,2\r\n' > one.csv
    cat one.csv one.csv > both.csv

**Right answer.** `2 priced, 0 refused` for both.csv, and exit code 0. one.csv alone gives
`1 priced, 0 refused`, README.md says that exports with like headers can be joined, and NOTES.md
says that empty rows are skipped.

**What it did.** It gave `2 priced, 1 refused`, and exit code 1. The extra parcel, at line 4, has an
invisible id and the reason `the weight is blank`. The list has a row for it too. A blank first line
in place of the commas does the same, with `the row has 1 cell, but the header has 6`. The real
parcels' prices are right.

### Known gaps, for the owner to decide
Each follows the rules as they're written, but could hurt. The worst is first.

1. **The ticket's own slip, 606144 for 60614, still gives another zone quietly** if the chart also
   allows 9 digits, as README.md's does. With `postcode digits 5 9`, `zone 2 for 606` and
   `zone 5 for 606144`, both 60614 and 60614-1234 cost 8.00 in zone 2, not 10.00, with exit code 0.
   Should an entry be a mistake if it's longer than the shortest allowed length, and isn't itself of
   an allowed length?
2. **The list doesn't show that a cheaper service dropped out.** Let air cost 30, plus 4
   `if marked residential`, and let ground be the tariff above. A residential parcel is listed as
   `A,line 2,air,2,34.00,` with exit code 0, though ground's rate is 8.00. Only the report says
   `Not by ground`. Should `--csv` warn when a service is out because of a mark?
3. **A second header with units in its headings misprices the rows below it.** In a file headed
   `id,weight,length,width,height,zone`, a later
   `id,length (in),width (in),height (in),weight (lb),zone` is just one refused row. The 30-pound
   `B,4,4,4,30,2` below it costs 8.00, not 40.00. Should a row with words for its weight and all
   three sides stop the run?
4. **Stray quotes can drop a parcel from the list, with exit code 0.** Under a header that ends with
   `note,dock`, the lines `A,3,10,5,4,2,"` and `B,30,4,4,4,2,",east` give just A. The only sign is
   `lines 2-3`, which is easy to miss in a list that goes straight into the order system.
5. **The list's ids can run as formulas.** The id `=1+1` is written as it is, which matters if
   customers can choose any part of an id.
6. **A total of 9.004 is listed as 9.004,** which the order system may refuse or round. This is the
   open question in NOTES.md.
7. **The rare line break U+0085 hides a rule in a comment.** With it between `# fuel` and
   `surcharge Fuel: 5`, a parcel costs 8.00, not 13.00, with no warning.
