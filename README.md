# Staff Discount Allowance

An HTTP service that applies a capped staff discount to shopping baskets. Each completed shift adds
to a worker's two allowances, a general one and one for workwear. Each group of items in a basket
gets the better of its public price and the staff discount, until the allowance runs out. Returns
and exchanges reprice what's kept, and record their effect on every line. When a manager closes a
season, each worker carries on what they have left, up to a limit, and the rest expires.

NOTES.md has the decisions that SPEC.md left open, and the finer rules of pricing.

## Running it

    stet build
    OWNER_NAME=boss OWNER_PASSWORD='a long password' tmp/main

That adds the owner's account, listens on 127.0.0.1:8080 and saves its data in data/. `HOST`, `PORT`
and `DATA` change those. In another shell:

```sh
call() { curl -s "127.0.0.1:8080$1" -H "Authorization: Bearer $TOKEN" "${@:2}"; echo; }
field() { python3 -c "import json, sys; print(json.load(sys.stdin)['$1'])"; }

TOKEN=$(curl -s 127.0.0.1:8080/login --json '{"name": "boss", "password": "a long password"}' | field token)
call /policy -X PUT --json '{"general": {"percent": 30, "per_shift": 2000},
  "workwear": {"percent": 50, "per_shift": 1000}, "excluded_brands": ["Lux"]}'
call /accounts --json '{"name": "ann", "password": "her own password", "role": "worker"}'
call /workers/ann/shifts --json '{"start": "2026-12-01T09:00:00Z", "end": "2026-12-01T17:00:00Z"}'

# $53.00 is due: $28.00 for the kettle, $15.00 for the shirt, and three pairs of socks for two.
ID=$(call /workers/ann/receipts --json '{
  "offers": {"socks": {"type": "cheapest_off", "quantity": 3, "percent": 100}},
  "items": [
    {"sku": "kettle", "brand": "Acme", "price": 4000, "sale_price": 3500},
    {"sku": "shirt", "brand": "Acme", "price": 2500, "workwear": true},
    {"sku": "socks", "brand": "Acme", "price": 500, "quantity": 3, "offer": "socks"}]}' | field id)

# This refunds $3.00, since the two pairs that are left now get the staff discount.
call /workers/ann/receipts/$ID/returns --json '{"lines": [5]}'
call /workers/ann

# Ann carries on $2.00 of the $5.00 that she has left, and the rest expires.
call /seasons/1/close --json '{"carry_over": {"general": 200, "workwear": 0}}'
call /workers/ann/seasons
```

## Shutting out an owner

1. Restart the service with an `OWNER_NAME` that no account has, and an `OWNER_PASSWORD` for it. A
   name that's already in use adds nobody and changes nothing, so pick another if you can't log in.
2. Log in as the new owner, and send `POST /accounts/:name/disable` for the old one. Their tokens stop
   working at once. If their password was stolen, `PUT /accounts/:name/password` resets it.
3. **Disabling an account doesn't disable the accounts that it added.** Go through `GET /accounts`,
   and disable or reset any that you don't trust.

An owner who is added by `OWNER_NAME` may disable, enable and reset every owner who was there before,
and every owner who is added by `POST /accounts`. None of those may do that to them, and nobody may do
it to themselves. An owner from before this rule can't act on any other owner.

## The API

Money is in whole cents. The roles are `worker`, `register`, `manager` and `owner`, and each may do
what those before it may, except that a register can't see shifts. Only workers have allowances,
and they see only their own records.

| Route | Least role | Body |
|-|-|-|
| `POST /login` | anyone | `name`, `password`. The reply has a bearer `token` |
| `POST /logout` | worker | |
| `PUT /password` | worker | `password`, `new_password`. The reply has a new `token` |
| `GET /accounts`, `POST /accounts` | manager | `name`, `password`, `role` |
| `PUT /accounts/:name/password` | manager | `password` |
| `POST /accounts/:name/disable`, `…/enable` | manager | |
| `GET /policy` | worker | |
| `PUT /policy` | manager | as above |
| `GET /workers/:name` | worker | |
| `GET /workers/:name/shifts` | worker | |
| `POST /workers/:name/shifts` | manager | `start`, `end` |
| `DELETE /workers/:name/shifts/:id` | manager | |
| `POST /workers/:name/receipts` | register | `items`, `offers` |
| `POST /workers/:name/receipts/:id/returns` | register | `lines` |
| `POST /workers/:name/receipts/:id/exchanges` | register | `lines` to return, new `items`, `offers` |
| `GET /workers/:name/receipts`, `…/:id`, `…/:id/history` | worker | |
| `GET /workers/:name/seasons` | worker | |
| `GET /seasons` | worker | |
| `GET /seasons/:number`, `…/workers` | manager | |
| `POST /seasons/:number/close` | manager | `carry_over`, with `general` and `workwear` |
| `GET /healthz` | anyone | |

- An item has a `sku`, a `brand` and a regular `price`. It may have a `sale_price`, a
  `floor_price`, a `quantity`, `workwear` and an `offer`. Each unit becomes a numbered line of the
  receipt.
- A `floor_price` is the lowest that the staff discount may take each unit, from 0 to its `price`.
  It's 0 if it's left out, so **send it in an exchange too.** A sale price, an offer or a waiver may
  still go below it. Each of a receipt's `lines` shows its `floor_price`.
- In `excluded_brands`, **list each spelling that a register may send.** Case and spacing don't
  matter, but punctuation and accents do, so list "Levis" as well as "Levi's", "Hermes" as well as
  "Hermès", and "Lux®" as well as "Lux". I, İ, ı and i are all one letter.
- An offer is `{"type": "fixed_price", "quantity": 3, "price": 1000}` for "3 for $10", or
  `cheapest_off`, which takes a `percent` off the cheapest of each `quantity`.
- A sale, a return or an exchange replies with the `receipt` as it now stands, and a `transaction`
  with what's `due`, the `refund`, and each changed line `before` and `after`. Add `"preview": true`
  to see that without saving it. Collect what the real call says, since the allowance may have moved.
- Where an offer needs a waiver, **returning its items together may refund less** than returning them
  one at a time.
- A swap is only sure to be free with the same prices, floor, staff rate, offer code and deal. **The
  register has to remember the deal,** since a receipt shows only the code.
- A transaction's `allowance_expired` is what it gave back to closed seasons that couldn't be carried
  on. A worker's `earned`, `used` and `expired` cover all seasons, and `remaining` is the first less
  the other two.
- A season has a `number`, and a `closed_at` and `carry_over` that are null while it's open. A row is
  one worker's season: `carried_in`, `earned`, `used`, `expired` and `left`. A season's `totals` add up
  every worker's row. A worker's own list gives each row's `season`, and a season's list gives each
  worker's `name` and `has_left`.
- **A close can't be undone,** so try it with `"preview": true` first, and enable anyone who is coming
  back, since a disabled worker carries nothing on. It replies with the season and its `totals`. Each
  part of `carry_over` is from 0 to 10,000,000.
- **Ask for a preview in the body.** Only a sale, a return, an exchange and a close have one. Any other
  POST, PUT or DELETE with `preview` in its body gets 400 and changes nothing. So does any POST, PUT
  or DELETE with a query parameter, such as `?preview=true`.
- A register should send an `idempotency-key` header, so that a retry within a day isn't rung up
  twice.
- Lists take `limit` and `from`, and reply with `items` and `next`. Errors have an `error` code and
  a `message`.

## What's proved

The proofs take the store library's word for how it keeps rows. They don't say that a route accepts
a valid request, which is tested.

A *waiver* is what the store forgoes when an offer loses an item, and the rest of it would cost more
than was paid. A *limit* is the allowance that a worker had at a sale or an exchange.

**For every route** (`State.rules` in src/state.stet, which also checks these on every change):

- No receipt is saved that costs more than an ordinary customer would pay for what's kept. That
  price is proved to follow the rules for bundles and offers in src/customer_price.stet.
- A receipt is never removed or given to another worker, and each of its items stays on it, kept or
  returned, on the terms that it was sold with, including its floor.
- A return never costs money, and uses no more allowance than the worker had at the sale or the
  latest exchange. A worker who has left draws no more allowance at all.
- After an exchange, the older lines keep the limit that they were bought with. No limit is ever
  changed or dropped.
- A brand that the policy excludes when an item is sold, or taken in exchange, gets no staff
  discount on that line, then or later. Matching the brand's spelling, and finding the latest
  policy, are only tested.
- A worker's `earned` is just what their shifts earned, and `used` is just what their receipts use.
- A receipt can't change without adding to its history, and that history is never rewritten.
- Only the open season can be closed, and a close is never changed or undone.
- What has expired is never spent. It's proved that a saved allowance takes in every close so far, at
  that worker's carry-over, and that no receipt draws more on a closed season. The rule also needs
  each closed season to match its shifts and receipts, which is checked on every change. That a close
  records the carry-over that was sent, and who was disabled, is only tested.

**For every allowance** (src/allowance.stet and src/season_rules.stet):

- No season uses more than it carried in and earned. For a return, an exchange or a withdrawn shift,
  that's checked on every call, and one that would break it saves nothing.
- A closed season carries on what it has left, up to the worker's carry-over, and the rest expires.
- In every row, `carried_in` plus `earned` equals `used` plus `expired` plus `left`, and `carried_in`
  is the `left` of the season before. No amount is negative.
- The rows depend only on what each season has earned and used, and on the carry-overs.
- A shift that's withdrawn comes out of its own season alone. That a withdrawal is refused only when
  it has to be is only tested.

**For every receipt:**

- Its refunds never exceed its charges.
- The discounts on its lines add up to its discount, and what they cost adds up to what was paid, to
  the cent. No two of the lines that are kept have the same number.
- The lines that were bought at one time stay within their limit, for each of the two allowances.
- A line's staff discount is never more than its rate, to the nearest cent, and never comes on top of
  a sale price or an offer.
- The staff discount alone never takes a line below its floor. A waiver can come on top of it, and
  the line may then cost less than its floor.

**Of pricing, returns and exchanges.** That the routes give these functions the right values, and
reply with their results, is only tested. An item's full staff discount is its rate, or the gap to
its floor if that's smaller. *Enough allowance* means that every item could have that, within the
receipt's limits.

- An item in no offer is refunded at least what it cost, and so are all of an offer's remaining items
  when they come back together. An exchange costs at most the ordinary price of its new items, less
  those refunds. An item that's sent with an `offer` is in that offer, even if no bundle had room
  for it.
- Items are only priced as a bundle if their offer saves something on them.
- A sale waives nothing. After that, something is only waived on an offer that has lost an item, or
  where an earlier version had waived something.
- The limit that a sale or an exchange sets is what the worker has then, counting what the receipt
  uses.
- With enough allowance, a sale costs exactly the better of the public price and the staff price of
  each group. After a return or an exchange, the receipt costs at most that, waiver or not.
- With enough allowance and no need for a waiver, a return tries two prices for what's kept: as a new
  sale, and with its staff discounts left in place. The worker gets the lower. If that would refund
  no more than the first rule in this list promises, they may get a lower price still. This leaves
  out workers who have left, and reading the old discounts from the receipt is only tested.
- Whether an offer needs a waiver, how much that is, and the exact price of a receipt that has one
  are only tested.
- With any allowance, an item that's sold without an offer gets at least its staff discount off, or
  as much of it as the allowance has left. When the allowance is short, it's only tested which items
  get it first, whether a bundle gets it, and what a return or an exchange gives.
- Pricing stays within each of the two allowances, and gives back each item once, unchanged. A
  return or an exchange moves just the lines that it names.
- A rise in a receipt's use counts in the open season, and a fall goes back to the seasons that it drew
  on, latest first. Neither brings back anything that had expired.
- Returning everything refunds all that was paid, and gives back to each season exactly the allowance
  that was drawn on it, however many have closed since. What goes back to a closed season may expire.
- A return that refunds nothing draws no more allowance. That a returned item's allowance goes back
  unless it lowers the price of the rest is only tested. So are that an exchange charges enough, and
  that waiving never takes the place of the allowance in an even swap.
- The functions that share out a bundle's saving or a waived amount do so in proportion to each
  line's cost, to within a cent. That a receipt has those shares, and which lines get the spare
  cents, is only tested.
- An entry in the history lists each line that changed, once, as it was before and after, and no
  other line. That each kind of discount is shown under the right name is only tested.

**Of privacy** (src/privacy.stet, src/access.stet and src/purchases.stet). These trust the login to
say who the caller is, and each route to ask src/access.stet. They say nothing of timing.

- A worker can only ask about themselves.
- What they're shown of their allowance, their seasons or any one receipt, including a refusal, is
  the same whatever another worker's shifts, receipts or allowance are.
- Their list of receipts, and a receipt's history, show only their own. For the order and paging of
  those, the list of shifts and every other reply, it's only tested that another worker's records
  make no difference.

**Of owners:** the rank that's worked out for a new `OWNER_NAME` is above every other account's. That
the service lists all the accounts for this, and who can then shut out whom, is only tested.

**Checked at run time, on every change:** each closed season has earned and used just what its shifts
and receipts add up to, a new shift counts in the open season, only managers change the policy or
shifts or close a season, and workers can't change receipts.

**Also only tested:**

- Every line and history entry of a series of sales, returns and exchanges, against a slow model.
- Every row as seasons close and shifts are withdrawn, a season's totals and list of workers, and
  `allowance_expired`.
- That data from before seasons opens as season 1, and from before floors with floors of 0. Also that
  a saved receipt keeps its price, and that a saved owner can be shut out.
- That a floor that isn't reached changes no sale, and nor does an offer that saves an ordinary
  customer nothing.
- That the order of scanning changes neither a sale's total nor the allowance that it uses.
- Which of two items with the same sale price joins a bundle, and that no other bundling would cost a
  customer less, or a worker with enough allowance whose items are all at one price.
- That an offer with a waiver costs no more when something else is returned or exchanged, and that an
  even swap is free.
- That no route changes anything for a request that asks for a preview.
- What a shift earns, and that shifts don't overlap.
- What each role may do, and finding an account by its name.
- Races, crashes and retries.
