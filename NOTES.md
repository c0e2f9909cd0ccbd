# Notes

## Open questions
None.

## Rules that must always hold
1. I never pay more for a basket than an ordinary customer would, nor for what I keep of it.
2. I'm never refunded more than I paid, and a return never costs me money.
3. If I return everything on a receipt, however many closes later, I get back all my money, and my
   rows are as if it had never used any allowance.
4. The discounts on my lines add up to the basket's discount, to the cent.
5. I never get more staff discount than my shifts have earned, and the workwear allowance is kept
   apart from the general one.
6. An excluded brand never gets the staff discount.
7. No other worker can see or spend my allowance, and only a manager can add to it.
8. Scanning the same items in another order never changes what a sale costs me, or the allowance
   that it uses.
9. What I bought at one time never uses more allowance than I had then.
10. An item in no offer always refunds me at least what it cost. Only an offer that has lost an item
    has anything waived, apart from what an old receipt had already waived.
11. What has expired is never spent.
12. In every row, `carried_in` plus `earned` equals `used` plus `expired` plus `left`, and nothing is
    negative.
13. The staff discount never takes an item below its floor price, at the sale or after any return or
    exchange.
14. A floor that's 0 or left out changes no price and no refund.
15. A request that asks for a preview never changes anything.
16. Whoever runs the service can always shut out any owner, by starting it with a new one.
17. An offer that saves an ordinary customer nothing never changes what a sale costs me, or the
    allowance that it uses.

## Other rules
Pricing
- The allowance counts money taken off, and not money spent. The staff discount comes off the regular
  price, instead of a sale or an offer, and all of it counts against the allowance.
- An item's staff discount is its rate of the regular price, or the gap between that price and its
  floor if that's smaller. That's what is weighed against a sale or an offer, and what counts against
  the allowance.
- A floor only limits the staff discount. A sale price or an offer may go below it.
- A waiver may take a line below its floor, even one that has a staff discount too, since a return
  must never cost money. Four $90 shirts with floors of $70, at "3 for $30", cost $100. If two come
  back, the other two still cost $100, though their floors add up to $140.
- A register is trusted on prices, floors, offers and what's workwear, in an exchange too. The rates
  and the excluded brands come from the manager's policy.
- A group is one whole bundle of an offer, or else one item. An offer bundles its dearest items
  first, and works on sale prices.
- Where an offer would save nothing on a bundle, those items are priced one by one, as single items
  are, after a return or an exchange too. They still belong to their offer for refunds and waivers.
- Of an offer's items with the same sale price and regular price, the one with the smaller staff
  discount, after its floor, joins a bundle first. That's its full discount, whatever allowance is
  left. On a tie it's an excluded brand, then the lower staff rate, then general before workwear, then
  the earlier line.
- A bundle gets either its offer, or each item's better of sale price and staff discount. A tie goes
  to the public price, which uses no allowance.
- The last of an allowance gives part of a discount, if that still beats the public price.
- Allowance goes first where the public saving is the smallest share of the price, then to the
  dearest, then to the smaller public saving. Groups that still tie are compared item by item, in the
  order that they were bundled: the higher sale price goes first, then the higher regular price, then
  an excluded brand, general and workwear. If they tie in all of that, they're compared item by item
  again, and the one whose floor takes less off its staff discount goes first. Only then does the
  earlier line decide. Inside a bundle, the items take their turns by the same rule.
- Public savings are compared as shares in whole hundredths of a percent, rounded down. So $18 off
  $179.99 ties with $6 off $60, and the dearer item goes first.
- A sale isn't a search for the cheapest basket. A $200 coat on sale at $180 and a $60 jumper at $51
  cost $222 with $20.00 of allowance, but $230.99 with $20.01, since the coat then takes it all.
- Workwear draws only on the workwear allowance, even when that's empty.
- Percentages are rounded for each item, with half a cent going to the customer. An offer's saving,
  or a waived amount, is shared among lines in proportion to their cost, by largest remainder.
- Brands match whatever their case, spacing, invisible characters, or style of letter, dash or
  apostrophe. I, İ, ı and i are all one letter. Punctuation and other accents do make a different
  brand.
- A price is at most $100,000. A receipt has at most 500 lines, counting those that were returned.

Returns and exchanges
- There's no deadline. Kept lines keep the prices, floors, offers and rates that they were sold with,
  even if their brand is excluded later. A new item of that brand gets no discount, even another size.
- A refund may be more than its line cost, if the allowance that it frees moves to a line that was
  kept. It's never more than what was paid for the receipt.
- What's kept is priced as a new basket. If it's cheaper to leave its staff discounts where they
  are, and price the other lines alone, that's done instead. It's done on a tie too, if a new basket
  would use more allowance.
- If an offer (the same code and deal) loses an item, and the rest of it would cost more than was paid
  for that offer, the difference is `waived`. That's worked out with just the allowance that the
  offer's lines held, and it stays on those lines. It's set against a later return from the same
  offer, and never against an item outside it.
- An item in no offer is refunded at least what it cost, and so are all of an offer's remaining items
  when they come back together. In an exchange, that much counts toward the new items. The allowance
  that they used goes back to the worker, unless using it on what's kept leaves them paying less.
- Spare allowance goes first to the lines outside any offer with a waiver. Each such offer, in the
  order of their last lines, then gets it only if that makes it cheaper with nothing waived. But it's
  all priced as one basket if that's no dearer, in total or for any of those offers.
- A return may draw more allowance for what's kept, as when a bundle breaks. It can't use more than
  the worker had at the sale or the latest exchange, and draws no more if it refunds nothing.
- An exchange stays on its receipt. New items, including another size, get that day's policy and may
  use all of the allowance that the worker has that day. They join kept ones whose offer has the same
  code and deal. Each has the floor that's sent with it, whatever the returned item had.
- The kept lines of a sale never together use more of either allowance than the worker had at that
  sale. The same goes for the lines that each exchange added, and what the worker had at that
  exchange, counting what the receipt then used.
- An exchange costs at most the ordinary price of its new items. If an offer that has lost an item
  would make it cost more, that's waived on the offer's lines.
- Swapping for an item with the same prices, floor, offer and staff rate costs nothing, and adds
  nothing to what's waived. The new item counts as having the old one's staff discount.
- A disabled worker can't buy or exchange. They can return, but that draws no more allowance.

Receipts that were saved by an earlier version
- One stays as it is until it's next changed, and its lines keep their rates. A line cost what it
  shows. If it's from before each line had its own limit, all its lines count as bought together,
  with what the worker had at its sale or latest exchange.
- Lines that were saved before there were floors have a floor of 0.
- It keeps what it waived on an item in no offer until that item comes back, and another size takes
  that over.

Seasons (each rule is for each of the two allowances)
- Seasons are numbered from 1, and one is always open. What was saved before there were seasons
  belongs to season 1.
- A close is for all workers at once, and for good. Each carries on what they have left, up to the
  carry-over, and the rest expires.
- A worker who is disabled at a close carries nothing from that season, even if they're enabled later.
- Receipts are priced without what has expired. A return or an exchange may still reuse what its
  receipt already uses, and that stays in the season that it was drawn from.
- An exchange may reuse that allowance for any item, after a close too. The worker did use it in
  season, and a register can't always tell another size from another item.
- A rise in a receipt's use counts in the open season. A fall goes back to the seasons that the receipt
  drew on, latest first. Only the net change of a return or an exchange counts.
- What goes back to a closed season is carried on as far as the worker's carry-over had room, through
  each later close too. The rest expires, and is the transaction's `allowance_expired`.
- Rows, totals and `has_left` show how things stand now, so a closed season's can still change. A
  worker has a row of zeros for each season before they joined.
- A preview of a close shows the time of the preview as `closed_at`.

Previews
- A write with a query, or with a `preview` that its route doesn't have, gets 400 whoever sends it.
  An unknown route still gets 404 or 405, and a `?` with nothing after it is no query.
- A `preview` field counts whatever its value, in JSON or a form, and so does that word in garbled
  JSON. A write that takes no body ignores any other body, and a GET ignores every body.

Shifts and accounts
- Nothing is earned or sold until a manager sets a policy. A shift earns the policy's flat amounts
  when it's recorded, whatever its length.
- A manager is trusted on a shift's date and length, so there's no shortest or oldest shift.
- A shift counts in the season that's open when it's recorded, whatever its date.
- A manager disables a worker who has left.
- A shift has to be over, last at most 24 hours, and overlap no other of that worker's.
- Withdrawing a shift takes it from its season, and what expired and was carried is worked out again.
  That's refused if any season would then have used more than it carried in and earned.
- A manager or an owner can add accounts up to their own role, and reset, disable or enable those
  below it. Accounts are never removed, and their roles don't change.
- An owner who is added by `OWNER_NAME` can also do that to every owner who was there before, and to
  every owner from `POST /accounts`. No other owner can act on an owner, and nobody on themselves.
- An owner whom an earlier version added by `OWNER_NAME` counts as one from `POST /accounts`.
- An account's name may be an email address. No mail is sent to it.
