# Notes

## Open questions
SPEC.md is a brief, so these were decided without the owner.

- **What does the allowance count?** Money taken off, and not money spent. The staff discount comes
  off the regular price, instead of a sale or an offer, and all of it counts against the allowance.
- **What if a return breaks a multi-buy, and the rest then costs more than was paid?** The refund is
  zero, and the store waives the difference. Nobody is charged for bringing something back.
- **Can a refund be more than the returned line cost?** Yes, if the allowance that it frees moves to
  a line that was kept. "Never exceed what was paid" is read as being about the whole receipt.
- **Does allowance expire with the season?** No. A manager disables a worker who has left.

## Rules that must always hold
1. I never pay more for a basket than an ordinary customer would, nor for what I keep of it.
2. I'm never refunded more than I paid, and a return never costs me money.
3. If I return everything, I get back all my money and exactly the allowance that I used.
4. The discounts on my lines add up to the basket's discount, to the cent.
5. I never get more staff discount than my shifts have earned, and the workwear allowance is kept
   apart from the general one.
6. An excluded brand never gets the staff discount.
7. No other worker can see or spend my allowance, and only a manager can add to it.
