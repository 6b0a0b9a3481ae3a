# Notes

## Open questions about the spec
- Is a no-break space in a surcharge's name an "extra space", when names are compared for a repeat?
  Today only plain spaces and tabs are, as everywhere else. So a `Fuel` that's pasted with a
  no-break or zero-width space differs from a typed `Fuel`, and both are charged.

## Rules that must always hold
1. Sides, weights and charges are rounded up in exactly the order that my tariff gives, and nowhere
   else.
2. A value that's already on a step stays there. Any other goes to the next step, and no further.
3. A parcel whose length plus girth exceeds a service's limit gets a reason and no price from it,
   whichever way I typed its sides. One that's exactly on the limit isn't too big.
4. I'm billed for the greater of the actual and the dimensional weight, at my zone's rate for it.
5. The items of a price add up to its total.
6. No parcel goes missing, and a typo is never priced as a guess: each gets a price or a reason.
7. No parcel is priced from below a different header.
8. Putting a repeat of the header between rows changes nothing but the line numbers.
9. When there's a report, every line of my file belongs to the header, a repeat of it, an empty row,
   or just one reported row, whose heading takes in that line.
10. Each service gives a parcel just the price or the reason that it would give alone. I pay the
    lowest of those prices, and a parcel is refused only if there's none.
11. A parcel priced from its postcode costs just what it would with the chart's zone typed in. A
    postcode that the chart doesn't cover gets no price from that tariff.
12. The services' counts and postage add up to the last line's.
13. The list from `--csv` has just one row of six cells for each parcel in the report, in the same
    order, whatever is in its id or its reason.
14. Each parcel has the same service, or the same reasons, in the list as in the report.
15. A character that I can't see in a tariff's mark or zone never quietly changes a price.
16. No accepted tariff has two surcharges with the same name and condition.
17. Byte-order marks at the starts of my parcels' lines change nothing that's printed.

## Other rules
- Numbers are plain decimals with a point, of any length. A sign, an exponent, a comma or a unit is
  a mistake. Weights, sides, steps, the limit and the divisor have to be above 0. Rates and fees may
  be 0, and there are no discounts.
- The size limit and the divisor each see the roundings that are written above them.
- A chart ends its tariff, so any other rule below its first line is a mistake, even the size limit.
  Its lengths are whole numbers above 0.
- Two equally long entries can't overlap even if they give the same zone, or are on the same line.
- A chart's entry that's longer than every allowed postcode is a mistake at its own line. One that's
  as long as the longest is fine.
- Only a plain space and a plain hyphen are dropped from a postcode. A tab, a no-break space or a
  dash inside one gets it refused.
- A `zone` or `postcode` column that no given tariff needs is ignored, even if there are two of it.
- Capitals matter in a service's name and in `.tariff`, so `Air` and `air` are two services.
- A fraction of a cent is printed in full, in the list too, since only the tariff may round it away.
- A cell of the list is quoted just when it has a comma or a quote, so not for a byte-order mark.
- Capitals don't matter in rules, headings, zones or marks, for the letters A to Z. Zones are shown
  in capitals, and compare as words, so 02 isn't 2.
- A service gives one reason for refusing a parcel, the first of: a mistake in its row, a blank zone
  (unless it has a chart), too big, an unknown mark, an unknown zone or postcode, too heavy.
- Only the first mistake in the tariffs is reported, in the order given. On one line, a typo comes
  before being out of place.
- To accept a mark that a carrier doesn't charge for, give it a surcharge of 0.
- A surcharge is charged once, however many of its conditions are met. "Over" excludes the number.
- When surcharges' names are compared, a run of spaces is one space, so `Fuel levy` and `Fuellevy`
  differ.
- A condition can't name a zone or a mark called `or` or `and`, since those words join conditions.
  Such a zone is still priced.
- Parcels are reported in the file's order. Ids are only labels, and may be blank or repeated.
- Empty rows are skipped. A row with more or fewer cells than the header is refused. Broken CSV
  quoting stops the whole run, since it's then unclear where the rows end.
- A quoted cell may span lines, and its row is headed with its first and last. The run stops if it's
  a heading, or if two of the row's lines each have a whole row's commas, even in an address. A line
  ends at LF or CR LF, so a CR alone inside quotes doesn't count as one in a row's heading.
- A later row that repeats the header is skipped. Any other with three or more different headings
  stops the run, however many cells it has, so a header with one more blank cell does too.
- Byte-order marks at the start of a line don't count even inside a quoted cell. Anywhere else in a
  parcel's row, one is part of its cell.
- A space outside a cell's quotes is broken quoting, even in a header.
- An inch mark, as in `12" tall`, in a cell without quotes stops the run, with its line, even in a
  column that's ignored.
- The five bytes that Windows-1252 leaves undefined are read as control characters.
- UTF-16 and workbooks are refused, and so is a file whose lines are separated by a CR alone, or a
  tariff with a soft line break, a page break or U+0085 inside a line.
