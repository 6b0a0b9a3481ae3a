# postage

This command works out what a day's parcels will cost to send, so that a shipping clerk knows the
carrier's bill before the pickup. You give it a file of parcels and a tariff, which holds the
carrier's pricing rules. It prints an itemized price for each parcel, or the reason why it has none.
Given several tariffs, it picks the cheapest for each parcel. All arithmetic is exact, and nothing
is rounded unless the tariff says so.

## Pricing a file of parcels
From the top of this project, build the program, and then give it the parcels and a tariff:

    stet build
    tmp/main examples/parcels.csv examples/ground.tariff

```text
A-100 (line 2)
  Sides               12.2 x 10 x 8.5
  Length + girth      51 (13 x 10 x 9), limit 165
  Actual weight       4.2
  Dimensional weight  13 x 10 x 9 / 139 = 8.4172...
  Billable weight     8.4172... -> 9
  Base rate (zone 5, up to 10)                   18.40
  Residential                                     4.15
  Fuel (16.25% of 22.55), rounded from 3.664375   3.67
  Rounding up to a multiple of 0.05               0.03
  Total                                          26.25

A-101 (line 3)
  REFUSED: too big: length + girth is 169 (30 x 81 x 14), over the limit of 165

1 priced, 1 refused. Total postage: 26.25
```

Length is the longest side, and girth is twice the sum of the other two. A parcel is billed for the
greater of its actual weight and its dimensional weight, which is its volume over the tariff's
divisor. An arrow, `->`, shows a rounding, and `...` marks decimals that never end. To get one line
for each parcel in place of this report, add [`--csv`](#the-list).

The command exits with 0 if every parcel was priced, 1 if any was refused, 2 if the arguments or a
file can't be used (then nothing is priced), and 3 if the report couldn't be written. A closed pipe,
as with `| head`, gives 141.

Files are read as UTF-8, and any byte that isn't UTF-8 as Windows-1252, which Excel often saves.

## The parcels
The parcels go in a CSV file with these columns, in any order. Other columns are ignored.

```text
id,weight,length,width,height,zone,marks
A-100,4.2,12.2,10,8.5,5,residential
```

- Use the tariff's units. The three sides can be in any order: the longest is taken as the length.
- A tariff with a [chart](#zones-from-postcodes) reads a `postcode` column and ignores `zone`. One
  without reads `zone` and ignores `postcode`. Each column is needed only if some tariff reads it.
- `marks` holds words, separated by spaces, that call for surcharges. The column is needed only if
  some tariff has a `marked` condition.
- A parcel is refused if it's too big, if its billable weight is past the last row of rates, if the
  tariff doesn't know its zone, its postcode or one of its marks, or if its row has a mistake.
- A quoted cell, such as an address, may span lines. Its row is then headed with its first and last,
  as `A (lines 2-3)`. **Stray quotes, such as ditto marks, can join rows that are short of cells**
  into one, and the later ones get no price. That heading is how to spot it, so check any that you
  didn't expect.
- Exports can be joined if their headers are alike. A later row with the header's cells in the same
  order is skipped, whatever its capitals (A to Z), spaces around a cell or byte-order mark.
- Byte-order marks at the start of any line don't count, however many there are.
- Any other row stops the run, as a different header, if its cells include three or more different
  ones of the eight headings, which are the seven above and `postcode`. **A row with only one or two
  is an ordinary row,** so a header such as `Ref,Lb,L,W,H,Zone` is refused as a parcel, and the rows
  below it are read by the first header's columns.

## The tariff
A tariff is a text file with one rule on each line, such as
[examples/ground.tariff](examples/ground.tariff). A `#` starts a comment. **The rules take effect
from top to bottom.** A `round` line is optional, and can be repeated with another step. A line
that's placed where it couldn't take effect is an error, and so is rounding the sides below both the
size limit and the divisor.

| Line | What it does |
|-|-|
| `round sides up to 1` | Rounds each side, for the lines below it. |
| `size limit 165` | Refuses a parcel whose length plus girth is over 165. Required. |
| `divisor 139` | Makes the dimensional weight the volume over 139. Required. |
| `round actual weight up to 0.1` | Rounds the scale's weight. |
| `round dimensional weight up to 0.5` | Rounds the dimensional weight. |
| `round billable weight up to 1` | Rounds the greater of the two. |
| `zones 2 5 8` | Names the columns of the rate table, a word each. Required. |
| `up to 5 11.20 14.35 17.90` | Gives each zone's base rate for billable weights up to and including 5. Write a line for each band, lightest first. |
| `round base rate up to 0.05` | Rounds the rate from the table. |
| `surcharge Residential: 4.15` | Adds a fixed amount. |
| `surcharge Peak: 5% of base rate` | Adds a share of the base rate. |
| `surcharge Fuel: 16.25% of total` | Adds a share of all the charges above this line. |
| `round surcharge up to 0.01` | Rounds just the surcharge above it, before that's added. |
| `round total up to 0.05` | Rounds all the charges so far. More surcharges may follow. |

A surcharge's name ends at the first colon that isn't directly between two digits. So
`surcharge By 10:30: 5` charges 5.00 for `By 10:30`, and `surcharge Zone 5:4` is a mistake.

A surcharge can end with `if` and a condition: `marked WORD`, `zone NAME`, `length over N`,
`length plus girth over N`, `actual weight over N` or `billable weight over N`. Conditions see the
rounded sides and weights. Join them with `and` and `or`, where `and` binds more tightly. Two
different zones need `or`, since no parcel is in both:

```text
surcharge Remote home: 6 if marked residential and zone 8 or marked island
```

A surcharge is a mistake if an earlier one has the same name and the same condition, or both have
none, whatever their fees. Capitals (A to Z) and extra spaces don't count, and 4 is the same as 4.0.
One name may have different conditions. **They're compared only in the order written,** so
`zone 2 or zone 5` differs from `zone 5 or zone 2`, and both would be charged.

A mark or a zone is a mistake if it has a comma in it, or a character that can't be seen, which the
message names by its code, as `U+00A0`. Letters such as those of `île` are fine, and comments and
surcharges' names may hold commas and no-break spaces. The unseen characters are:
- control characters: U+0000 to U+001F, and U+007F to U+009F
- spaces of any kind (Unicode's White_Space), such as the no-break space. A plain space or a tab
  just ends the word
- those that Unicode says to show as nothing (Default_Ignorable_Code_Point), such as the zero-width
  space and joiners, the soft hyphen, direction marks, variation selectors and the byte-order mark
- a few other blanks and layout controls: U+2800, U+303F, U+FFF9 to U+FFFC, U+13430 to U+13442,
  U+16FE4 and U+1D159.

## Zones from postcodes
A tariff may end with a chart: a line of the lengths that a postcode may have, and then one or more
lines of entries.

```text
postcode digits 5 9
zone 2 for 100-149 606
zone 5 for 021 150-599 60614
```

- An entry is a prefix, or an inclusive range of two equally long prefixes. The longest entry that
  matches the start of the postcode gives the zone, which surcharges see too. Here 60615 is in zone
  2, and 60614-1234 is in zone 5. A price has a `Postcode` line that shows the zone.
- **Charts take only digits.** For postcodes with letters, such as SW1A 1AA, use a tariff without a
  chart, and type the zone.
- Spaces and hyphens in a postcode don't count. The parcel is refused if the rest isn't digits of an
  allowed length, or matches no entry.
- A postcode is never padded, so if a spreadsheet turns 02134 into 2134, this chart refuses it. Keep
  that column as text.
- These are mistakes in the tariff: a zone that the rate table lacks, a backwards or malformed
  entry, an entry that's longer than every allowed postcode, two equally long entries that overlap,
  and half a chart.

## Slips that aren't caught
Each of these is a valid tariff that means something else, so **it gives a wrong price with no
warning:**
- **A misspelled mark in a tariff.** `if marked residental` asks about another mark, so a
  `residential` parcel misses that surcharge. It's refused only if no other line spells it properly.
- **`114 55` or `110-750` meant as one entry of a chart.** The first is two entries, and the second
  is a range. Write `11455` and `110750`.
- **606144 for 60614, where 9 digits are allowed.** It's a possible prefix, so the postcode 60614
  gets the zone of a shorter entry, such as 606.
- **A pasted surcharge that looks like a repeat.** Only plain spaces and tabs are extra spaces in a
  name. So a `Fuel` that's pasted with a no-break or zero-width space is charged as well as a typed
  `Fuel`.

## Several services
Each tariff is a service, named by its file without folders or a final `.tariff`. Two of the same
name, or a mistake in any, stop the run. Each parcel goes by the service with the lowest total.
Totals are compared exactly, and a tie goes to the one given first. A service that refuses a parcel
is just out of the running, and gives its reason in a `Not by` line below the price.

    tmp/main examples/parcels.csv examples/air.tariff examples/ground.tariff

```text
A-100 (line 2)
  Service             ground
  Sides               12.2 x 10 x 8.5
  Length + girth      51 (13 x 10 x 9), limit 165
  Actual weight       4.2
  Dimensional weight  13 x 10 x 9 / 139 = 8.4172...
  Billable weight     8.4172... -> 9
  Base rate (zone 5, up to 10)                   18.40
  Residential                                     4.15
  Fuel (16.25% of 22.55), rounded from 3.664375   3.67
  Rounding up to a multiple of 0.05               0.03
  Total                                          26.25
  Or air: 27.50

A-101 (line 3)
  REFUSED by air: too big: length + girth is 168.5 (30 x 80.5 x 14), over the limit of 130
  REFUSED by ground: too big: length + girth is 169 (30 x 81 x 14), over the limit of 165

air: 0 priced, postage 0.00
ground: 1 priced, postage 26.25
1 priced, 1 refused. Total postage: 26.25
```

A row with the wrong number of cells, or a bad weight or side, has just one `REFUSED:` line. The
last line and the exit code count each parcel once.

**A service refuses any mark that its tariff doesn't mention.** If it delivers to homes at no extra
cost, keep it in the running with `surcharge Residential: 0 if marked residential`.

## The list
With `--csv`, the command prints a header, and then one line of CSV for each parcel, in the file's
order, with no summary. The exit codes and the messages are the same, and a run that stops prints no
list at all.

    tmp/main --csv examples/parcels.csv examples/ground.tariff

```text
id,source,service,zone,postage,reason
A-100,line 2,ground,5,26.25,
A-101,line 3,,,,"too big: length + girth is 169 (30 x 81 x 14), over the limit of 165"
```

- `id` and `source` are as in the report's heading. As there, a line break or another control
  character in any cell is shown as `�`.
- A priced parcel has the service that it goes by, even if there's only one, and that service's zone
  and total. A refused one has its reason instead, or each service's in order, as in
  `air: the tariff has no zone 8; ground: the tariff has no zone 8`.
- `postage` has two decimals, **unless the tariff leaves a fraction of a cent.** That's shown in
  full, as `8.804`, since only the tariff may round. To rule it out, put `round total up to 0.01`
  below the tariff's last surcharge.
- A cell is quoted just when it has a comma or a quote, and its quotes are doubled. Lines end with
  LF.
- Nothing is added for a spreadsheet, which may turn the id 007 into 7, or run one that starts with
  `=` as a formula. Import that column as text.

## What's proved, and what's only tested
A rule that's proved has been checked by machine for every possible input. One that's only tested
has been tried on many examples.

**These are proved:**
- **What you typed is what's used.** In a file that's accepted, every number keeps its exact value,
  and every line of a tariff takes effect in the order written. No tariff is accepted with a line
  out of order, or with two surcharges of the same name and condition.
- **Every row is counted once,** as priced or as refused, unless it's empty, the header or a repeat
  of it. None is read from below a different header that has three or more of the eight headings.
- **Rounding follows the tariff.** A value goes up to the next step, or stays if it's already on
  one.
- **A parcel that's too big gets no price,** whichever way you typed its sides. Any other is refused
  only for a mistake in its row, a blank zone, or a mark, postcode, zone or weight that the tariff
  lacks.
- **The price is the tariff's.** It starts from the zone's rate for the greater of the two weights.
  Each surcharge is added once, exactly when its condition is met, and the items add up to the
  total.
- **A postcode gets the zone of its longest matching entry,** and costs what that zone would if you
  typed it.
- **The cheapest service wins,** or the first of them in a tie, and the report and the list pick the
  same one.
- **The totals add up.** The total postage is the sum of the prices, and each service's is the sum
  for its own parcels.

**These are only tested:**
- **What's printed.** The proofs cover working out the answers, but not that every parcel, figure,
  line number and reason then appears in the right place and words, nor the exit code that your
  shell sees. Tests compare the report and the list, word for word, with a separate calculation.
- **Opening the files,** reading their characters, and accepting every file that's laid out
  properly, including joined exports.
- **Catching hidden slips,** such as stray quotes that would join two full rows, an odd line break
  that would hide a rule in a comment, and just which characters count as unseen.

The proofs rely on Stet's libraries for numbers, text and CSV. They don't rule out a crash, such as
from running out of memory. A million parcels take about 10 seconds and 660 MB, or 6 seconds with
`--csv`.

## Changing the program
The command starts in src/main.stet, and each module's tests are beside it. The tests in
src/end_to_end run the whole command, the scripts in test/ run the built program, and src/proofs
holds the longer lemmas. [NOTES.md](NOTES.md) has the rules that a change has to keep. To check a
change, run `stet prove --thorough`, and then `stet test --thorough --scripts`.
