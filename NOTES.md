# Notes

## Open questions
None.

## Rules that must always hold
1. I never pay more for a basket than an ordinary customer would, nor for what I keep of it.
2. I'm never refunded more than I paid, and a return never costs me money.
3. If I return everything on a receipt, however many closes later, I get back all my money, and my
   rows are as if it had never used any allowance.
4. The discounts on my lines add up to the basket's discount, to the cent.
5. I never get more staff discount than my shifts have earned. Workwear draws only on the workwear
   allowance, even when that's empty, and nothing else draws on it.
6. An excluded brand never gets the staff discount.
7. No other worker can see or spend my allowance, and only a manager can add to it.
8. Scanning the same items in another order never changes what a sale costs me, or the allowance
   that it uses.
9. What I bought at one time never uses more of either allowance than I had then, which is its limit.
   At an exchange, what I had includes what that receipt was using.
10. An item in no offer always refunds me at least what it cost. Only an offer that has lost an item
    has anything waived, apart from what an old receipt had already waived.
11. What has expired is never spent.
12. In every row, `carried_in` plus `earned` equals `used` plus `expired` plus `left`, and nothing is
    negative.
13. The staff discount never takes an item below its floor price, at the sale or after any return or
    exchange.
14. A request that asks for a preview never changes anything.
15. Whoever runs the service can always shut out any owner, by starting it with a new one.
16. An offer that saves an ordinary customer nothing never changes what a sale costs me, or the
    allowance that it uses.

## Other rules
Pricing
- The allowance counts money taken off, and not money spent. The staff discount comes off the regular
  price, instead of a sale or an offer, and all of it counts against the allowance.
- An item's staff discount is its rate of the regular price, or the gap between that price and its
  floor if that's smaller. That's what is weighed against a sale or an offer, and what counts against
  the allowance.
- A register is trusted on prices, floors, offers and what's workwear, in an exchange too. The rates
  and the excluded brands come from the manager's policy.
- A group is one whole bundle of an offer, or else one item. An offer bundles its dearest items
  first, and works on sale prices.
- Where an offer would save nothing on a bundle, those items are priced one by one, as single items
  are, after a return or an exchange too.
- For refunds and waivers, an item that's sent with an offer belongs to it, even if it's in no bundle.
- Of an offer's items with the same sale price and regular price, the one with the smaller staff
  discount, after its floor, joins a bundle first. That's its full discount, whatever allowance is
  left. On a tie it's an excluded brand, then the lower staff rate, then general before workwear, then
  the earlier line.
- A bundle gets either its offer, or each item's better of sale price and staff discount. A tie goes
  to the public price, which uses no allowance.
- The last of an allowance gives part of a discount, if that still beats the public price.
- Allowance goes first where the public saving is the smallest share of the price, then to the
  dearest, then to the smaller public saving. Groups that still tie are compared item by item, in the
  order that they were bundled: the higher sale price goes first, then the higher regular price, then
  an excluded brand, general and workwear. If they tie in all of that, they're compared item by item
  again, and the one whose floor takes less off its staff discount goes first. Only then does the
  earlier line decide. Inside a bundle, the items take their turns by the same rule.
- Public savings are compared as shares in whole hundredths of a percent, rounded down. So $18 off
  $179.99 ties with $6 off $60, and the dearer item goes first.
- A sale isn't a search for the cheapest basket. A $200 coat on sale at $180 and a $60 jumper at $51
  cost $222 with $20.00 of allowance, but $230.99 with $20.01, since the coat then takes it all.
- Percentages are rounded for each item, with half a cent going to the customer. An offer's saving,
  or a waived amount, is shared among lines in proportion to their cost, by largest remainder.
- A price is at most $100,000. A receipt has at most 500 lines, counting those that were returned.

Returns and exchanges
- There's no deadline. Kept lines keep the prices, floors, offers and rates that they were sold with,
  even if their brand is excluded later. A new item of that brand gets no discount, even another size.
- A refund may be more than its line cost, if the allowance that it frees moves to a line that was
  kept.
- What's kept is priced as a new basket. If it's cheaper to leave its staff discounts where they
  are, and price the other lines alone, that's done instead. It's done on a tie too, if a new basket
  would use more allowance.
- If an offer (the same code and deal) loses an item, and the rest of it would cost more than was paid
  for that offer, the difference is `waived`. That's worked out with just the allowance that the
  offer's lines held, and it stays on those lines. It's set against a later return from the same
  offer, and never against an item outside it.
- An offer's remaining items, if they come back together, are refunded in full as an item in no offer
  is. In an exchange, those refunds count toward the new items. The allowance that the items used goes
  back to the worker, unless using it on what's kept leaves them paying less.
- Spare allowance goes first to the lines outside any offer with a waiver. Each such offer, in the
  order of their last lines, then gets it only if that makes it cheaper with nothing waived. But it's
  all priced as one basket if that's no dearer, in total or for any of those offers.
- A return may draw more allowance for what's kept, as when a bundle breaks. The whole receipt
  then has to stay within its latest limit, and it draws no more if it refunds nothing.
- An exchange stays on its receipt. New items, including another size, get that day's policy and may
  use all of the allowance that the worker has that day. They join kept ones whose offer has the same
  code and deal.
- If an offer that has lost an item would make an exchange cost more than the ordinary price of its
  new items, the excess is waived on the offer's lines.
- In a swap on the same terms, the new item counts as having the old one's staff discount, and nothing
  is added to what's waived.
- A disabled worker can't buy or exchange. They can return, but that draws no more allowance.

Receipts that were saved by an earlier version
- One stays as it is until it's next changed, and its lines keep their rates. A line cost what it
  shows. If it's from before each exchange had its own limit, all its lines count as bought together,
  with what the worker had at its sale or latest exchange.
- Lines that were saved before there were floors have a floor of 0.
- It keeps what it waived on an item in no offer until that item comes back, and another size takes
  that over.

Seasons (each rule is for each of the two allowances)
- Seasons are numbered from 1, and one is always open. What was saved before there were seasons
  belongs to season 1.
- Only the open season can be closed, and that's for all workers at once.
- Receipts are priced without what has expired. A return or an exchange may still reuse what its
  receipt already uses, and that stays in the season that it was drawn from.
- An exchange may reuse that allowance for any item, after a close too. The worker did use it in
  season, and a register can't always tell another size from another item.
- Only the net change in a receipt's use counts. A rise is drawn on the open season, and a fall goes
  back to the seasons that the receipt drew on, latest first.
- What goes back to a closed season is carried on as far as the worker's carry-over had room, through
  each later close too. The rest expires.
- Rows, totals and `has_left` show how things stand now, so a closed season's can still change. A
  worker has a row of zeros for each season before they joined.
- A preview of a close shows the time of the preview as `closed_at`.

Previews
- The 400 for a write's query or stray `preview` comes before any 401 or 403, and after a 404 or 405
  for an unknown route. A `?` with nothing after it is no query.
- A `preview` field counts whatever its value, in JSON or a form, and so does that word in garbled
  JSON. A write that takes no body ignores any other body, and a GET ignores every body.

Shifts and accounts
- Nothing is earned or sold until a manager sets a policy. A shift earns the policy's flat amounts
  when it's recorded, whatever its length.
- A manager is trusted on a shift's date and length, so there's no shortest or oldest shift.
- A shift counts in the season that's open when it's recorded, whatever its date.
- A manager disables a worker who has left.
- A shift has to be over, last at most 24 hours, and overlap no other of that worker's.
- Withdrawing a shift takes it from its season, and what expired and was carried is worked out again.
  That's refused if any season would then have used more than it carried in and earned.
- A manager or an owner can add accounts up to their own role, and reset, disable or enable those
  below it. Accounts are never removed, and their roles don't change.
- An account's name may be an email address. No mail is sent to it.
