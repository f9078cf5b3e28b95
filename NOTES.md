# Notes

## Open questions
- **Can spawn be used on its expiry date?** We take the safer reading, that it can't: spawn that
  expires on a Monday doesn't count for that Monday's batches.
- **On which day of its week is an order due?** The spec only has weekly orders. So any harvest
  from Monday to Sunday serves that week's orders, and none is kept for the next week.
- **Is the rest of an opened bag used later?** We read "no bag gets used twice" strictly. A bag of
  spawn or substrate goes to one batch, and what's left in it isn't counted again.

## Rules that must always hold
1. Every order is either covered by mushrooms picked in its week, or plainly marked short. No
   mushroom is promised twice.
2. The plan never has me buy or inoculate before this Monday, and what I buy arrives by the day
   that I need it.
3. Spawn that will have expired by inoculation day isn't counted as stock.
4. No bag gets used twice.
5. Every batch has all the spawn and substrate that it needs, rounded up to whole bags.
6. The Mondays are seven days apart, so a fifty-third week loses no harvest and shifts no delivery.
7. An order isn't marked short while I could still grow it without taking from an order that's
   ahead of it.
