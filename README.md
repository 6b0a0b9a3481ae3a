# postage

Prices a file of parcels by a carrier's tariff, or by the cheapest of several, and prints an
itemized price for each, or the reason why it has none. All arithmetic is exact, and nothing is
rounded unless the tariff says so.

Build it with `stet build`, and give it the parcels and then one or more tariffs:

    tmp/main examples/parcels.csv examples/ground.tariff

```text
A-100 (line 2)
  Sides               12.2 x 10 x 8.5
  Length + girth      51 (13 x 10 x 9), limit 165
  Actual weight       4.2
  Dimensional weight  13 x 10 x 9 / 139 = 8.4172...
  Billable weight     8.4172... -> 9
  Base rate (zone 5, up to 10)                   18.40
  Residential                                     4.15
  Fuel (16.25% of 22.55), rounded from 3.664375   3.67
  Rounding up to a multiple of 0.05               0.03
  Total                                          26.25

A-101 (line 3)
  REFUSED: too big: length + girth is 169 (30 x 81 x 14), over the limit of 165

1 priced, 1 refused. Total postage: 26.25
```

`->` shows a rounding, and `...` marks decimals that never end. For one line for each parcel in
place of this report, add [`--csv`](#the-list).

It exits with 0 if every parcel was priced, 1 if any was refused, 2 if the arguments or a file can't
be used (then nothing is priced), and 3 if the report couldn't be written. A closed pipe, as with
`| head`, gives 141.

Files are read as UTF-8, and any byte that isn't UTF-8 as Windows-1252, which Excel often saves.

## The parcels
A CSV file with these columns, in any order. Other columns are ignored.

```text
id,weight,length,width,height,zone,marks
A-100,4.2,12.2,10,8.5,5,residential
```

- Use the tariff's units. The three sides can be in any order: the longest is taken as the length.
- A tariff with a [chart](#zones-from-postcodes) reads a `postcode` column and ignores `zone`. One
  without reads `zone` and ignores `postcode`. Each column is needed only if some tariff reads it.
- `marks` holds words, separated by spaces, that call for surcharges. The column is needed only if
  some tariff has a `marked` condition.
- A parcel is refused if it's too big, if its billable weight is past the last row of rates, if the
  tariff doesn't know its zone, its postcode or one of its marks, or if its row has a mistake.
- A quoted cell, such as an address, may span lines. Its row is then headed with its first and last,
  as `A (lines 2-3)`. **Stray quotes, such as ditto marks, can join rows that are short of cells**
  into one, and the later ones get no price. That heading is how to spot it, so check any that you
  didn't expect.
- Exports can be joined if their headers are alike. A later row with the header's cells in the same
  order is skipped, whatever its capitals (A to Z), spaces around a cell or byte-order mark.
- Byte-order marks at the start of any line don't count, however many there are.
- Any other row stops the run, as a different header, if its cells include three or more different
  ones of the eight headings, which are the seven above and `postcode`. **A row with only one or two
  is an ordinary row,** so a header such as `Ref,Lb,L,W,H,Zone` is refused as a parcel, and the rows
  below it are read by the first header's columns.

## The tariff
A text file with one rule on each line, such as [examples/ground.tariff](examples/ground.tariff).
`#` starts a comment. **The rules take effect from top to bottom.** A `round` line is optional, and
can be repeated with another step. A line that's placed where it couldn't take effect is an error,
and so is rounding the sides below both the size limit and the divisor.

| Line | What it does |
|-|-|
| `round sides up to 1` | Rounds each side, for the lines below it. |
| `size limit 165` | Refuses a parcel whose length plus girth is over 165. Required. |
| `divisor 139` | Makes the dimensional weight the volume over 139. Required. |
| `round actual weight up to 0.1` | Rounds the scale's weight. |
| `round dimensional weight up to 0.5` | Rounds the dimensional weight. |
| `round billable weight up to 1` | Rounds the greater of the two. |
| `zones 2 5 8` | Names the columns of the rate table, a word each. Required. |
| `up to 5 11.20 14.35 17.90` | Gives each zone's base rate for billable weights up to and including 5. Write a line for each band, lightest first. |
| `round base rate up to 0.05` | Rounds the rate from the table. |
| `surcharge Residential: 4.15` | Adds a fixed amount. |
| `surcharge Peak: 5% of base rate` | Adds a share of the base rate. |
| `surcharge Fuel: 16.25% of total` | Adds a share of all the charges above this line. |
| `round surcharge up to 0.01` | Rounds just the surcharge above it, before that's added. |
| `round total up to 0.05` | Rounds all the charges so far. More surcharges may follow. |

A surcharge's name ends at the first colon that isn't directly between two digits. So
`surcharge By 10:30: 5` charges 5.00 for `By 10:30`, and `surcharge Zone 5:4` is a mistake.

A surcharge can end with `if` and a condition: `marked WORD`, `zone NAME`, `length over N`,
`length plus girth over N`, `actual weight over N` or `billable weight over N`. Conditions see the
rounded sides and weights. Join them with `and` and `or`, where `and` binds more tightly. Two
different zones need `or`, since no parcel is in both:

```text
surcharge Remote home: 6 if marked residential and zone 8 or marked island
```

A surcharge is a mistake if an earlier one has the same name and the same condition, or both have
none, whatever their fees. Capitals (A to Z) and extra spaces don't count, and 4 is the same as 4.0.
One name may have different conditions. **They're compared only in the order written,** so
`zone 2 or zone 5` differs from `zone 5 or zone 2`, and both would be charged.

A mark or a zone is a mistake if it has a comma in it, or a character that can't be seen, which the
message names by its code, as `U+00A0`. Letters such as those of `île` are fine, and comments and
surcharges' names may hold commas and no-break spaces. The unseen characters are:
- control characters: U+0000 to U+001F, and U+007F to U+009F
- spaces of any kind (Unicode's White_Space), such as the no-break space. A plain space or a tab
  just ends the word
- those that Unicode says to show as nothing (Default_Ignorable_Code_Point), such as the zero-width
  space and joiners, the soft hyphen, direction marks, variation selectors and the byte-order mark
- a few other blanks and layout controls: U+2800, U+303F, U+FFF9 to U+FFFC, U+13430 to U+13442,
  U+16FE4 and U+1D159.

## Zones from postcodes
A tariff may end with a chart: a line of the lengths that a postcode may have, and then one or more
lines of entries.

```text
postcode digits 5 9
zone 2 for 100-149 606
zone 5 for 021 150-599 60614
```

- An entry is a prefix, or an inclusive range of two equally long prefixes. The longest entry that
  matches the start of the postcode gives the zone, which surcharges see too. Here 60615 is in zone
  2, and 60614-1234 is in zone 5. A price has a `Postcode` line that shows the zone.
- **Charts take only digits.** For postcodes with letters, such as SW1A 1AA, use a tariff without a
  chart, and type the zone.
- Spaces and hyphens in a postcode don't count. The parcel is refused if the rest isn't digits of an
  allowed length, or matches no entry.
- A postcode is never padded, so if a spreadsheet turns 02134 into 2134, this chart refuses it. Keep
  that column as text.
- These are mistakes in the tariff: a zone that the rate table lacks, a backwards or malformed
  entry, an entry that's longer than every allowed postcode, two equally long entries that overlap,
  and half a chart.

## Slips that aren't caught
Each of these is a valid tariff that means something else, so **it gives a wrong price with no
warning:**
- **A misspelled mark in a tariff.** `if marked residental` asks about another mark, so a
  `residential` parcel misses that surcharge. It's refused only if no other line spells it properly.
- **`114 55` or `110-750` meant as one entry of a chart.** The first is two entries, and the second
  is a range. Write `11455` and `110750`.
- **606144 for 60614, where 9 digits are allowed.** It's a possible prefix, so the postcode 60614
  gets the zone of a shorter entry, such as 606.
- **A pasted surcharge that looks like a repeat.** Only plain spaces and tabs are extra spaces in a
  name. So a `Fuel` that's pasted with a no-break or zero-width space is charged as well as a typed
  `Fuel`.

## Several services
    tmp/main parcels.csv air.tariff ground.tariff rates/post.tariff

Each tariff is a service, named by its file without folders or a final `.tariff`. Two of the same
name, or a mistake in any, stop the run. Each parcel goes by the service with the lowest total.
Totals are compared exactly, and a tie goes to the one given first. A service that refuses a parcel
is just out of the running.

```text
A (line 2)
  Service             ground
  Postcode            60614-1234, zone 5
  Sides               10 x 5 x 4
  Length + girth      28 (10 x 5 x 4), limit 108
  Actual weight       3
  Dimensional weight  10 x 5 x 4 / 100 = 2
  Billable weight     3
  Base rate (zone 5, up to 5)  10.00
  Total                        10.00
  Or air: 12.00
  Not by post: the tariff has no zone 8

B (line 3)
  REFUSED by air: the tariff has no zone for the postcode "2134"
  REFUSED by ground: the tariff has no zone for the postcode "2134"
  REFUSED by post: the zone is blank

air: 0 priced, postage 0.00
ground: 1 priced, postage 10.00
post: 0 priced, postage 0.00
1 priced, 1 refused. Total postage: 10.00
```

A row with the wrong number of cells, or a bad weight or side, has just one `REFUSED:` line. The
last line and the exit code count each parcel once.

**A service refuses any mark that its tariff doesn't mention.** If it delivers to homes at no extra
cost, keep it in the running with `surcharge Residential: 0 if marked residential`.

## The list
    tmp/main --csv parcels.csv air.tariff ground.tariff

This prints a header, and then one line of CSV for each parcel, in the file's order, with no
summary. The exit codes and the messages are the same, and a run that stops prints no list at all.

```text
id,source,service,zone,postage,reason
"Lee, A",line 2,ground,2,8.00,
B,lines 3-4,,,,air: the tariff has no zone 8; ground: the tariff has no zone 8
```

- `id` and `source` are as in the report's heading. As there, a line break or another control
  character in any cell is shown as `�`.
- A priced parcel has the service that it goes by, even if there's only one, and that service's zone
  and total. A refused one has its reason instead, or each service's in order.
- `postage` has two decimals, **unless the tariff leaves a fraction of a cent.** That's shown in
  full, as `8.804`, since only the tariff may round. To rule it out, put `round total up to 0.01`
  below the tariff's last surcharge.
- A cell is quoted just when it has a comma or a quote, and its quotes are doubled. Lines end with
  LF.
- Nothing is added for a spreadsheet, which may turn the id 007 into 7, or run one that starts with
  `=` as a formula. Import that column as text.

## What's proved, and what's only tested
**Reading.** Proved, for the text of any file that's accepted:
- A number is read with its exact value, and only a plain decimal is taken for one.
- Each tariff line is read as what its words say, and lands in its place, in the order written. The
  size limit and the divisor see just the roundings of the sides that are above them, and each zone
  gets its own column of rates.
- No mark or zone in a tariff has a comma or one of the unseen characters in it.
- Once a tariff line's words have been understood, it's a mistake exactly when it:
  - is out of order, or doesn't fit the rate table
  - repeats the limit, the divisor, a zone or the line of postcode digits
  - repeats the name and the condition of an earlier surcharge
  - asks for two zones at once (but an `over N` that no parcel can reach is accepted)
  - has an entry that's longer than every allowed postcode, or overlaps an equally long one.
- No two surcharges in a tariff have the same name and condition.
- A chart has just the lengths and the entries that were written. Half a chart, or a backwards or
  malformed entry, is never accepted.
- In the parcels, the first row that isn't empty is the header. Each later one is kept, in order,
  unless it repeats the header. It becomes a parcel with just what's in its columns, unless it has
  the wrong number of cells, or a weight or a side that isn't a number above 0.
- The postcode column is required if some tariff has a chart, the zone column if some tariff has
  none, and the marks column if a surcharge asks about a mark.
- A row's last line is as far below its first as there are line breaks in its cells.
- No parcel is read from below a different header that has three or more of the eight headings.
- Every line of the parcels loses all of its leading byte-order marks before it's read, and that's
  the only change to the text.

**Pricing.** Proved, for any tariff and parcel:
- Rounding lands on a step, never goes down, and adds less than one step. A value that's already on
  a step stays there. Several steps are taken in their order.
- Length plus girth is a longest side plus twice the sum of the other two, whichever was typed
  first. A parcel is refused as too big exactly when that's over the limit, after the roundings that
  are written above the limit, unless it's refused first for a blank zone. No rounding lets through
  a parcel that's over it as typed.
- The billable weight is the greater of the actual and the dimensional weight, with each rounding in
  its place, and is never below what the parcel weighs. Each size and weight on the way to it is
  worked out correctly, before and after its roundings.
- A chart gives a zone exactly when the postcode, without its spaces and hyphens, is digits of an
  allowed length and matches an entry. It's the zone of the longest entry that matches.
- A parcel that's priced from its postcode costs just what it would with the chart's zone typed in.
  A postcode that the chart doesn't cover gets no price from that tariff.
- A tariff with a chart ignores the typed zone, and one without ignores the postcode.
- The base rate is from the first band in the parcel's zone that's heavy enough.
- A parcel has no price if any of its marks is one that no surcharge asks about.
- A parcel that isn't too big is refused only for such a mark, a blank zone when there's no chart, a
  postcode that the chart doesn't cover, or a zone or a weight that the table lacks.
- A surcharge is charged, once, exactly when its condition is met by the parcel's marks, zone, and
  rounded sides and weights.
- The total is the base rate with the surcharges and roundings taken in order. Each has an item with
  its own name and amount. The items add up to the total, which is never below the table's rate.

**Choosing.** Proved, for any services and parcel:
- Each service gives just the price or the reason that it would give alone.
- The parcel goes by the lowest of those prices, and by the first if there's a tie. It's refused
  only if there's none.

**Reporting.** Proved:
- Each row is counted once, as priced or as refused, and the grand total is the sum of the prices.
  The choice between exit codes 0 and 1 goes by whether any row was refused.
- Each service's count and postage are those of just the parcels that go by it, and they add up to
  the last line's.
- The routine that writes numbers gives the exact value, or else ends it with `...`. That the report
  and the list pass each figure to it unchanged is only tested.

**Listing.** Proved, for any services and rows:
- A list that's printed in full is the header, and then one line for each row, in order. That line
  reads back as just six cells, whatever is in them, with control characters replaced.
- The list and the report count the same parcels as priced, so they choose alike between exit codes
  0 and 1.
- For a priced parcel, the list picks the same service as the report, with its zone and total.
- For a refused one, it picks the row's own mistake, or else the reason that each service would give
  alone, in order. The report picks the same reason for each service.

**Where the proofs stop.** They're about runs that finish, and don't rule out a crash, such as from
running out of memory. They rely on the claims of Stet's libraries for big numbers, text and CSV,
which decide where a row ends. These are only tested:
- **What the report and the list show.** The proofs cover how prices, services and reasons are
  worked out, but not that each id, line number, price and reason is then printed unchanged, beside
  the right label or in the right column. Nor do they cover the list's headings, its two decimals,
  that the report prints every parcel, or that `...` is only for decimals that never end.
- Opening and decoding the files, and that a well-formed tariff line, header or CSV is accepted.
- That the unseen characters are just those listed above.
- That each service is given its own file's name and text.
- That a repeat of the header, or a row with only one or two headings, doesn't stop the run.
- That stray quotes can't join two full rows into one, and that an odd line break can't hide a rule
  in a comment.
- The line on which a row starts, and so that each line of the file is a header, an empty row, or in
  just one row's heading.
- The wording of reasons and messages, the numbers in them, and the exit codes that the shell sees.

One test generates up to three tariffs, with and without a chart, and a file of up to six rows, and
compares every word of the report and the list with a separate model. It has each kind of rounding,
fee and condition, `and` and `or`, and parcels that are too big or too heavy, or have a blank weight
or zone, or an unknown zone, postcode or mark. Its files have notes that span lines, and repeats of
the header. Its chart is always the same, so another test compares generated charts with a list of
every prefix. A third puts commas, quotes and line breaks in ids and reasons, and compares the list
with the report.

A million parcels by one tariff took about 10 seconds and 660 MB, or 6 seconds with `--csv`. 100,000
by three tariffs, each with 20,000 entries, as in test/services.sh, took about 1.5 seconds and
85 MB.
