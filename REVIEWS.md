# Reviews

## 2027-01-06, at 5f42026
One small bug, and no wrong price outside the known gaps below.

### What I tried
- 60,000 random parcels by up to three random tariffs, against a separate model in exact fractions,
  with roundings in any order, charts, ties, cells that span lines and repeated headers. Each price,
  service, zone, heading, total and exit code agreed, and the list's reasons were the report's.
- By hand: odd numbers, postcodes and tariff lines, control characters, Latin-1, stray quotes, lone
  CRs, joined and cut-off files, links, pipes, a closed output, and the list fed back in.
- 100,000 parcels by three tariffs of 20,000 entries took 3 s, or 12 s with 1,120 bands each. A
  100,000-digit weight, 16,000 columns and a million empty rows each took under a second.

The cases below use this tariff, with any lines that they add:

    size limit 108
    divisor 100
    zones 2 5
    up to 5 8 10
    up to 50 40 50

### Bug: a joined export's empty first row is refused as a parcel
**Input.** A sheet with an empty row above its header, saved with a byte-order mark, and joined to
another like it:

    printf '\357\273\277,,,,,\r\nid,weight,length,width,height,zone\r\nA,3,10,5,4,2\r\n' > one.csv
    cat one.csv one.csv > both.csv

**Right answer.** `2 priced, 0 refused` for both.csv, and exit code 0. one.csv alone gives
`1 priced, 0 refused`, README.md says that exports with like headers can be joined, and NOTES.md
says that empty rows are skipped.

**What it did.** It gave `2 priced, 1 refused`, and exit code 1. The extra parcel, at line 4, has an
invisible id and the reason `the weight is blank`. The list has a row for it too. A blank first line
in place of the commas does the same, with `the row has 1 cell, but the header has 6`. The real
parcels' prices are right.

### Known gaps, for the owner to decide
Each follows the rules as they're written, but could hurt. The worst is first.

1. **The ticket's own slip, 606144 for 60614, still gives another zone quietly** if the chart also
   allows 9 digits, as README.md's does. With `postcode digits 5 9`, `zone 2 for 606` and
   `zone 5 for 606144`, both 60614 and 60614-1234 cost 8.00 in zone 2, not 10.00, with exit code 0.
   Should an entry be a mistake if it's longer than the shortest allowed length, and isn't itself of
   an allowed length?
2. **The list doesn't show that a cheaper service dropped out.** Let air cost 30, plus 4
   `if marked residential`, and let ground be the tariff above. A residential parcel is listed as
   `A,line 2,air,2,34.00,` with exit code 0, though ground's rate is 8.00. Only the report says
   `Not by ground`. Should `--csv` warn when a service is out because of a mark?
3. **A second header with units in its headings misprices the rows below it.** In a file headed
   `id,weight,length,width,height,zone`, a later
   `id,length (in),width (in),height (in),weight (lb),zone` is just one refused row. The 30-pound
   `B,4,4,4,30,2` below it costs 8.00, not 40.00. Should a row with words for its weight and all
   three sides stop the run?
4. **Stray quotes can drop a parcel from the list, with exit code 0.** Under a header that ends with
   `note,dock`, the lines `A,3,10,5,4,2,"` and `B,30,4,4,4,2,",east` give just A. The only sign is
   `lines 2-3`, which is easy to miss in a list that goes straight into the order system.
5. **The list's ids can run as formulas.** The id `=1+1` is written as it is, which matters if
   customers can choose any part of an id.
6. **A total of 9.004 is listed as 9.004,** which the order system may refuse or round. This is the
   open question in NOTES.md.
7. **The rare line break U+0085 hides a rule in a comment.** With it between `# fuel` and
   `surcharge Fuel: 5`, a parcel costs 8.00, not 13.00, with no warning.

## 2027-01-06, second review, at 8de2adb
One bug that leaves a surcharge off a price, and one that only spoils a name. The cases use the
first review's tariff, with any lines that they add. The parcel is `A,3,10,5,4,2` unless noted.

### What I tried
- Every figure in the report's working and items, for 15,000 parcels by 300 random lists of
  surcharges and roundings of charges, against a separate exact model. All agreed.
- 6,000 randomly damaged tariffs and parcel files, with and without `--csv`. None crashed, and both
  ways gave the same messages and exit code. In the 950 that were accepted, the list had one row of
  six cells for each heading of the report.
- By hand: tariff lines that can be read two ways, pasted text, odd names for services and
  surcharges, empty exports, odd arguments, and a full disk.
- 10,000 parcels by 42,000 zones, by 2,000 marks, by 50 compounded percentages, and by 300 services.
  The slowest took 6 s.

### Bug: a no-break space after a tariff's mark quietly drops the surcharge
**Input.** A parcel marked `residential`, and these lines. The second ends with a no-break space
(U+00A0), as text that's pasted from a web page can:

    printf 'surcharge Residential: 4 if marked residential\n' >> g.tariff
    printf 'surcharge Peak: 6 if marked residential\302\240\n' >> g.tariff

**Right answer.** 18.00, which is what the tariff says to anyone who reads it, and what it gives
without that space. Or else a mistake at that line, as a no-break space just before the mark gets.
Rule 6 in NOTES.md says that a typo is never priced as a guess.

**What it did.** It gave 12.00 in the report and the list, with no Peak item, no warning and exit
code 0. One surcharge is enough, too: with no-break spaces between the last four words of
`surcharge Remote: 6 if marked island or zone 5`, an unmarked parcel in zone 5 costs 10.00, not
16.00.

### Small bug: the list and the report can spell a service differently
**Input.** Two tariffs, of which the winner has an invisible left-to-right mark (U+200E) in its
file's name, between `air` and `.tariff`.

**Right answer.** One name throughout, by rule 14 in NOTES.md.

**What it did.** The parcel's `Service` line says `air`, but the report's summary and the list say
`air�`. The price is right.

### More of the first review's bug
It can stop a run, too. If the first of the joined exports is just a byte-order mark and CR LF, and
the next starts with a mark and a good header, the run stops with
`line 2: the header has no "id" column`. It should price the second export.

### Known gaps, for the owner to decide
Each follows the rules as they're written, and exits with 0. The worst is first.

1. **A slip in a tariff's mark drops its surcharge,** if another line spells the mark properly. In
   the first bug's tariff, Peak is also lost with `if marked residental`,
   `if marked residential, or zone 5` and `if marked dock#2 or marked residential`. Should a tariff
   list its marks, as it does its zones?
2. **A postcode in a chart means something else if it's written as on a parcel.** With
   `postcode digits 5` and `zone 2 for 1-9`, the line `zone 5 for 114 55` is two entries, so 114 20
   and 553 20 cost 10.00, not 8.00. With 6 digits, `zone 5 for 110-750` is a range that takes in
   600-010. Should the report show the entry that matched?
3. **A surcharge that's written twice is charged twice.** If last week's
   `surcharge Fuel: 10% of total` is left above `surcharge Fuel: 12% of total`, both are added. The
   report shows both, but the list has only the total. Should two surcharges with the same name and
   condition be a mistake?
4. **A time in a surcharge's name is read as its fee.** `surcharge By 10:30 if marked early`, which
   lacks a fee, charges 30.00 for `By 10`. With its fee, as `By 10:30: 5`, it's refused instead, by a
   message that doesn't mention the colon. Should the colon need a space after it?
5. **The report can hide the size that a surcharge went by.** Put `round sides up to 1` just below
   the size limit, and add `surcharge Large: 20 if length plus girth over 72`. A parcel of
   30.1 x 10.1 x 10.1 is rightly charged, for 75, but the only length plus girth shown is 70.5.
   Should it show both?
