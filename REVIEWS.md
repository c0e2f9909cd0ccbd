# Reviews

## 2027-01-07, at 13eb83e (a second look, where the review below didn't)

I found two small bugs, both in which item gets the allowance when it's short. Neither takes a basket
above the ordinary price. Everything below was seen on the built server. The rates are 30% general and
50% workwear, and a shift earns $20 general. The bug in the review below is still open.

### Bugs

**1. An offer that should be ignored makes a basket dearer.**
- Input: a worker with one shift ($20) buys two $70 shirts at "2 for $100", one of which is on
  clearance at $25, and a $100 kettle that's on sale at $85.
  ```json
  {"offers": {"o": {"type": "fixed_price", "quantity": 2, "price": 10000}},
   "items": [{"sku": "x", "brand": "Acme", "price": 7000, "offer": "o"},
             {"sku": "x", "brand": "Acme", "price": 7000, "sale_price": 2500, "offer": "o"},
             {"sku": "x", "brand": "Acme", "price": 10000, "sale_price": 8500}]}
  ```
- Right answer: $160, with the $20 off line 1. The shirts cost $95 without the offer, and NOTES.md says
  that an offer "is ignored if it would cost more". Line 1 then has no public saving, so it gets the
  allowance first. The program does charge $160 for the same items with no `offer`.
- The program saved the sale at $175. It used the whole $20 on the kettle, where it saves only $5.
- If "ignored" was only meant of the offer's price, NOTES.md has to say so instead.

**2. The allowance can go to the item with the larger public saving, if the shares are close.**
- Input: a worker with one shift ($20) buys a $179.99 coat and a $60 jumper, both at "10% off".
  ```json
  {"items": [{"sku": "x", "brand": "Acme", "price": 17999, "sale_price": 16199},
             {"sku": "x", "brand": "Acme", "price": 6000, "sale_price": 5400}]}
  ```
- Right answer: $203.99, using $18 on the jumper. NOTES.md says that allowance "goes first where the
  public saving is the smallest share of the price", and gives no rounding. The jumper's share is 10%,
  and the coat's is 10.0006%.
- The program saved the sale at $213.99, and used all $20 on the coat. With the coat on sale at $161.97
  it follows the rule, and charges $203.97.
- An owner might want shares this close to tie, but then NOTES.md has to say how close.

### For the owner to decide

1. **An owner's account can never be shut out.** Disabling one, or resetting its password, gets 403
   `outranked` from every account, including itself and an owner that's newly added by `OWNER_NAME`.
   Restarting with another `OWNER_PASSWORD` doesn't change it either. So an owner who leaves, or someone
   who steals the password and changes it, keeps full access.
2. **A manager who is disabled can keep a way in.** They may add another manager's account first, which
   goes on working. `GET /accounts` doesn't show who added an account.
3. **`?preview=true` in the URL is ignored, and the request is carried out.**
   `POST /seasons/1/close?preview=true` with no carry-over got 200, as a preview does, and a worker's
   $100 expired for good. A sale is saved too. A misspelled `preview` in the body does get 400.
4. **Another size costs extra unless the register sends the old deal, which no reply shows.** With five
   shifts, buy three $90 shirts at "3 for $30". Swapping one is free with the same code and deal. If the
   offer has ended, or has improved to "3 for $25", the swap costs $63 and uses $27. The receipt and its
   history show just the offer's code, so a register can't look the deal up.
5. **Raising the staff rate can make another size cost the full price.** Return one of those shirts,
   and raise the general rate to 35%. Swapping another, with the same prices and offer, then costs $90.
   At 30% it's free. This is case 1 of the review below, but it needs no floor.

### What I tried

- 40,000 random sales at prices such as $19.99, against a model written from NOTES.md with exact
  fractions. The total or the allowance differed in 12 for bug 1, in 155 for bug 2, and in no other.
- About 82,000 random receipts with little allowance, and 322,000 returns and exchanges. Between steps,
  rates and exclusions changed, shifts were added and withdrawn, and workers left and came back. Limits
  held, leavers drew nothing more, an even swap cost nothing, and an item in no offer refunded at least
  its cost. The order of an exchange's lines and items changed neither its total nor the allowance.
- Sessions after a logout, a new password, a reset and a disabling, managers and owners acting on each
  other, wrong passwords, and names that differ only in case or in how an accent is encoded.
- One idempotency key with another worker, body, route, register or login, and after a refusal.
  Unknown, null and repeated fields, and odd season numbers and cursors.
- 2,000 workers and 300 closes, with 20,000 receipts and 5,000 shifts for one worker. Paging gave every
  row once. Also 6,500 excluded brands, 500 long brands that Unicode expands, and 250 offers broken by
  one return. No request that I timed took over 0.1 s.
- Replacing the data files under a running server, after which sales get 503. If the whole folder is
  swapped, one more sale is accepted first, and it's saved in the folder that was moved away.

## 2027-01-07, at 45fa71f (after floor prices)

I found one small bug, in matching brands, and none in floors, money, seasons or access. Everything
below was seen on the built server. The rates are 30% general and 50% workwear, and the worker has
five shifts ($100 general and $50 workwear) unless a case says otherwise.

### Bug

**An excluded brand with a Turkish i gets the staff discount when it's sent in capitals.**
- Input: set `excluded_brands` to `["Işık", "Mavi"]`, and sell
  `{"sku": "x", "brand": "IŞIK", "price": 10000}`.
- Right answer: $100 is due, and no allowance is used, as for "Işık" and "işık". README.md and
  NOTES.md say that case doesn't matter, and rule 6 that an excluded brand never gets the discount.
  "IŞIK" is "Işık" in capitals, by Turkish rules and by Unicode's default ones.
- The program saved the sale at $70, and used $30.
- "MAVİ", which is "Mavi" in Turkish capitals, is priced at $70 too. Of 1,525 characters that have a
  capital, only ı fails under the default rules. Listing both spellings works around it.

### For the owner to decide

These follow the rules as they're written, but could hurt a worker or the store.

1. **Another size can cost the full price if its floor differs at all.** Buy three $90 shirts at "3
   for $30", with no floor, and return one, which refunds nothing. Swapping one of the others for
   the same shirt is free. If the register now sends a floor of $1, which no discount reaches, $90
   is due. A floor that has been lowered does the same. Every line from before floors has a floor of
   0, so this can happen on old receipts as soon as registers start to send floors.
2. **Returning two items together can refund less than one at a time.** Buy four $90 shirts with
   floors of $70, at "3 for $30", for $100. Returning line 4 and then line 1 refunds $70, and gives
   back $20 of allowance. Returning both at once gives back neither, though the same shirts are
   kept. A preview shows the $0, but not that there's a better way.
3. **A waiver takes a line with a staff discount below its floor** (open in NOTES.md). If lines 1
   and 2 of those four shirts come back, the other two show $43.75 and $56.25. The first has a $20
   staff discount, and its floor is $70.
4. **A register that leaves the floor out of an exchange gives away what the floor saved.** Buy the
   ticket's $300 console for $280, and swap it for the same SKU with no `floor_price`. The worker is
   refunded $70, with no warning.
5. **A workwear item is left out of a bundle even if its floor allows no discount** (open in
   NOTES.md). At "2 for $100", three general $100 items cost $170. If one is workwear with a floor
   of $100, they cost $200, though bundling that one would still give $170.
6. **A lower floor can make a basket dearer,** since a sale isn't a search for the cheapest. With $30
   of allowance, buy two $100 items, on sale at $90 and $85. If the first has a floor of $90, they
   cost $160. With a floor of $89 they cost $170, and use the same $30. NOTES.md's case of one more
   cent of allowance costing $8.99 also still holds.
7. **Some look-alike signs make a different brand.** "Levi’s" and "Ray–Ban" match "Levi's" and
   "Ray-Ban". "Levi′s" (a prime), "Levi‛s" (a reversed quote) and "Ray−Ban" (a minus) get the discount.

### What I tried

- Most of the ticket's cases, floors at and past their bounds, and floors of the wrong type or sent twice.
- About 19,000 random receipts with floors, sale prices and up to two offers, and 48,000 returns and
  exchanges. The order of scanning never mattered, an even swap never cost anything or added to a
  waiver, and previews matched. Nobody paid more than a worker with no allowance did after the same
  steps, and returning everything restored all the money and allowance.
- 4,800 random shifts, withdrawals, closes, leavers, sales, returns, exchanges and restarts. Every
  row, total, refused withdrawal and `allowance_expired` matched a ledger written from NOTES.md.
- Strangers, each role, another worker's ids and cursors, odd account names, and shifts at the edges
  of time and of each other.
- Repeated keys, also after a preview and a restart, and 10 or 20 callers at once on a sale, a
  return, a shift and a close. Four kills under load lost none of 4,791 acknowledged sales.
- Data from before floors and before seasons, reached through a link. A second server on the same
  data, and a journal that's cut short, both refuse to start.
- A 500-line receipt with 125 broken offers and 250 exchanges. No request took much over 50 ms.
- Two limits that README.md doesn't give, neither of which loses anything. A policy of over 64 KiB
  gets 413. A retry of a sale with a reply of several megabytes gets 409 `already_done`.
