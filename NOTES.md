# Notes

## Rules that must always hold
1. Sides, weights and charges are rounded up in exactly the order that my tariff gives, and nowhere
   else. A value that's already on a step stays there. Any other goes to the next step, and no
   further.
2. A parcel whose length plus girth exceeds a service's limit gets a reason and no price from it,
   whichever way I typed its sides. One that's exactly on the limit isn't too big.
3. I'm billed for the greater of the actual and the dimensional weight, at my zone's rate for it.
4. A parcel priced from its postcode costs just what it would with the chart's zone typed in. A
   postcode that the chart doesn't cover gets no price from that tariff.
5. Each service gives a parcel just the price or the reason that it would give alone. I pay the
   lowest of those prices, and a parcel is refused only if there's none.
6. The items of a price add up to its total, and the services' counts and postage add up to the last
   line's.
7. No parcel goes missing: each gets a price or a reason. When there's a report, every line of my
   file belongs to the header, a repeat of it, an empty row, or just one reported row, whose heading
   takes in that line.
8. A typo is never priced as a guess, and a character that I can't see in a tariff's mark or zone
   never quietly changes a price.
9. No accepted tariff has two surcharges with the same name and condition.
10. No parcel is priced from below a different header, and putting a repeat of the header between
    rows changes nothing but the line numbers.
11. Byte-order marks at the starts of my parcels' lines change nothing that's printed, even inside a
    quoted cell. Anywhere else in a parcel's row, one is part of its cell.
12. The list from `--csv` has just one row of six cells for each parcel in the report, in the same
    order and with the same service or the same reasons, whatever is in its id or its reason.

## Other rules

### In both files
- Numbers are plain decimals with a point, of any length. A sign, an exponent, a comma or a unit is
  a mistake. Weights, sides, steps, the limit and the divisor have to be above 0. Rates and fees may
  be 0, and there are no discounts.
- Capitals don't matter in rules, headings, zones or marks, for the letters A to Z. Zones are shown
  in capitals, and compare as words, so 02 isn't 2.
- UTF-16 and workbooks are refused, and so is a file whose lines are separated by a CR alone, or a
  tariff with a soft line break, a page break or U+0085 inside a line. The five bytes that
  Windows-1252 leaves undefined are read as control characters.

### In the parcels
- Parcels are reported in the file's order. Ids are only labels, and may be blank or repeated.
- Empty rows are skipped. A row with more or fewer cells than the header is refused.
- The header is the first row that isn't empty. It may have two `zone` or two `postcode` columns if
  no given tariff needs that column. A later header with a cell more or less, even a blank one, is a
  different header. A byte-order mark just inside the first quote doesn't count when headers are
  compared, but in the first header it's part of that column's name.
- Broken CSV quoting stops the whole run, with its line, since it's then unclear where the rows end.
  That includes a space outside a cell's quotes, and an inch mark, as in `12" tall`, in a cell
  without quotes, even in a header or an ignored column. A quoted cell that spans lines stops the
  run too if it's a heading, or if two of the row's lines each have a whole row's commas, even in an
  address. A line ends at LF or CR LF, so a CR alone inside quotes doesn't count as one in a row's
  heading.
- Only a plain space and a plain hyphen are dropped from a postcode. A tab, a no-break space or a
  dash inside one gets it refused.

### In a tariff
- Only the first mistake in the tariffs is reported, in the order given. On one line, a typo comes
  before being out of place.
- A second size limit, divisor, line of zones or line of postcode digits is a mistake. So is a zone
  that's listed twice, a row without just one rate for each zone, and a condition on a zone that the
  table lacks. An `over N` that no parcel can reach is accepted.
- A surcharge is charged once, however many of its conditions are met. "Over" excludes the number.
- When surcharges' names are compared, a run of plain spaces and tabs is one space, so `Fuel levy`
  and `Fuellevy` differ.
- A condition can't name a zone or a mark called `or` or `and`, since those words join conditions.
  Such a zone is still priced.
- Any other rule below a chart's first line is a mistake, even the size limit. A chart's lengths are
  whole numbers above 0, and an entry that's too long for them all is a mistake at its own line. Two
  equally long entries can't overlap even if they give the same zone, or are on the same line.

### Among services
- Capitals matter in a service's name and in `.tariff`, so `Air` and `air` are two services.
- A service gives one reason for refusing a parcel, the first of: a mistake in its row, a blank zone
  (unless it has a chart), too big, an unknown mark, an unknown zone or postcode, too heavy.
