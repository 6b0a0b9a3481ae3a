A-100 (line 2)
  Sides               12.2 x 10 x 8.5
  Length + girth      51 (13 x 10 x 9), limit 165
  Actual weight       4.2
  Dimensional weight  13 x 10 x 9 / 139 = 8.4172...
  Billable weight     8.4172... -> 9
  Base rate (zone 5, up to 10)                   18.40
  Residential                                     4.15
  Fuel (16.25% of 22.55), rounded from 3.664375   3.67
  Rounding up to a multiple of 0.05               0.03
  Total                                          26.25

A-101 (line 3)
  REFUSED: too big: length + girth is 169 (30 x 81 x 14), over the limit of 165

1 priced, 1 refused. Total postage: 26.25
