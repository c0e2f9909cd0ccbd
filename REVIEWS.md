# Reviews

## 2027-01-07, at 45fa71f (after floor prices)

I found one small bug, in matching brands, and none in floors, money, seasons or access. Everything
below was seen on the built server. The rates are 30% general and 50% workwear, and the worker has
five shifts ($100 general and $50 workwear) unless a case says otherwise.

### Bug

**An excluded brand with a Turkish i gets the staff discount when it's sent in capitals.**
- Input: set `excluded_brands` to `["Işık", "Mavi"]`, and sell
  `{"sku": "x", "brand": "IŞIK", "price": 10000}`.
- Right answer: $100 is due, and no allowance is used, as for "Işık" and "işık". README.md and
  NOTES.md say that case doesn't matter, and rule 6 that an excluded brand never gets the discount.
  "IŞIK" is "Işık" in capitals, by Turkish rules and by Unicode's default ones.
- The program saved the sale at $70, and used $30.
- "MAVİ", which is "Mavi" in Turkish capitals, is priced at $70 too. Of 1,525 characters that have a
  capital, only ı fails under the default rules. Listing both spellings works around it.

### For the owner to decide

These follow the rules as they're written, but could hurt a worker or the store.

1. **Another size can cost the full price if its floor differs at all.** Buy three $90 shirts at "3
   for $30", with no floor, and return one, which refunds nothing. Swapping one of the others for
   the same shirt is free. If the register now sends a floor of $1, which no discount reaches, $90
   is due. A floor that has been lowered does the same. Every line from before floors has a floor of
   0, so this can happen on old receipts as soon as registers start to send floors.
2. **Returning two items together can refund less than one at a time.** Buy four $90 shirts with
   floors of $70, at "3 for $30", for $100. Returning line 4 and then line 1 refunds $70, and gives
   back $20 of allowance. Returning both at once gives back neither, though the same shirts are
   kept. A preview shows the $0, but not that there's a better way.
3. **A waiver takes a line with a staff discount below its floor** (open in NOTES.md). If lines 1
   and 2 of those four shirts come back, the other two show $43.75 and $56.25. The first has a $20
   staff discount, and its floor is $70.
4. **A register that leaves the floor out of an exchange gives away what the floor saved.** Buy the
   ticket's $300 console for $280, and swap it for the same SKU with no `floor_price`. The worker is
   refunded $70, with no warning.
5. **A workwear item is left out of a bundle even if its floor allows no discount** (open in
   NOTES.md). At "2 for $100", three general $100 items cost $170. If one is workwear with a floor
   of $100, they cost $200, though bundling that one would still give $170.
6. **A lower floor can make a basket dearer,** since a sale isn't a search for the cheapest. With $30
   of allowance, buy two $100 items, on sale at $90 and $85. If the first has a floor of $90, they
   cost $160. With a floor of $89 they cost $170, and use the same $30. NOTES.md's case of one more
   cent of allowance costing $8.99 also still holds.
7. **Some look-alike signs make a different brand.** "Levi’s" and "Ray–Ban" match "Levi's" and
   "Ray-Ban". "Levi′s" (a prime), "Levi‛s" (a reversed quote) and "Ray−Ban" (a minus) get the discount.

### What I tried

- Most of the ticket's cases, floors at and past their bounds, and floors of the wrong type or sent twice.
- About 19,000 random receipts with floors, sale prices and up to two offers, and 48,000 returns and
  exchanges. The order of scanning never mattered, an even swap never cost anything or added to a
  waiver, and previews matched. Nobody paid more than a worker with no allowance did after the same
  steps, and returning everything restored all the money and allowance.
- 4,800 random shifts, withdrawals, closes, leavers, sales, returns, exchanges and restarts. Every
  row, total, refused withdrawal and `allowance_expired` matched a ledger written from NOTES.md.
- Strangers, each role, another worker's ids and cursors, odd account names, and shifts at the edges
  of time and of each other.
- Repeated keys, also after a preview and a restart, and 10 or 20 callers at once on a sale, a
  return, a shift and a close. Four kills under load lost none of 4,791 acknowledged sales.
- Data from before floors and before seasons, reached through a link. A second server on the same
  data, and a journal that's cut short, both refuse to start.
- A 500-line receipt with 125 broken offers and 250 exchanges. No request took much over 50 ms.
- Two limits that README.md doesn't give, neither of which loses anything. A policy of over 64 KiB
  gets 413. A retry of a sale with a reply of several megabytes gets 409 `already_done`.
