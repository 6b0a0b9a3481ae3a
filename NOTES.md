# Notes

## Open questions about the spec
- **Is the size limit tested before or after the sides are rounded?** The spec doesn't say, and
  carriers differ, so the tariff decides: the limit sees the roundings that are written above it.
  The same goes for the divisor.
- **How does a destination become a zone?** The spec calls a zone "a destination band" and gives no
  chart, so the clerk writes each parcel's zone. Postcodes aren't looked up.
- **What if the tariff leaves a fraction of a cent?** The clerk supplies every rounding step, so the
  program adds none, and prints the price with all of its digits.

## Rules that must always hold
1. Sides, weights and charges are rounded up in exactly the order that my tariff gives, and nowhere
   else.
2. A value that's already on a step stays there. Any other goes to the next step, and no further.
3. A parcel whose length plus girth exceeds the limit gets a reason and no price, whichever way I
   typed its sides. One that's exactly on the limit isn't too big.
4. I'm billed for the greater of the actual and the dimensional weight, at my zone's rate for it.
5. The items of a price add up to its total.
6. No parcel goes missing, and a typo is never priced as a guess: each gets a price or a reason.
