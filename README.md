# Staff Discount Allowance

This HTTP service gives a store's seasonal workers a staff discount, up to an allowance that they
earn by working. Each completed shift adds to a worker's two allowances, a general one and one for
workwear. A register sends each basket, and every group of items in it gets the better of its public
price and the staff discount, until the allowance runs out. Returns and exchanges reprice what's
kept, and record their effect on every line. When a manager closes a season, each worker carries on
what they have left, up to a carry-over that the manager chooses, and the rest expires.

NOTES.md has the rules that must always hold, and the finer rules of pricing.

## Running it

    stet build
    OWNER_NAME=boss OWNER_PASSWORD='a long password' tmp/main

That adds the owner's account, listens on 127.0.0.1:8080 and saves its data in data/. `HOST`, `PORT`
and `DATA` change those. Run this in another Bash shell to set a policy, add a worker, ring up a
sale, take a return and close a season:

```sh
call() { curl -s "127.0.0.1:8080$1" -H "Authorization: Bearer $TOKEN" "${@:2}"; echo; }
field() { python3 -c "import json, sys; print(json.load(sys.stdin)['$1'])"; }

TOKEN=$(curl -s 127.0.0.1:8080/login --json '{"name": "boss", "password": "a long password"}' | field token)
call /policy -X PUT --json '{"general": {"percent": 30, "per_shift": 2000},
  "workwear": {"percent": 50, "per_shift": 1000}, "excluded_brands": ["Lux"]}'
call /accounts --json '{"name": "ann", "password": "her own password", "role": "worker"}'
call /workers/ann/shifts --json '{"start": "2026-12-01T09:00:00Z", "end": "2026-12-01T17:00:00Z"}'

# $53.00 is due: $28.00 for the kettle, $15.00 for the shirt, and three pairs of socks for two.
ID=$(call /workers/ann/receipts --json '{
  "offers": {"socks": {"type": "cheapest_off", "quantity": 3, "percent": 100}},
  "items": [
    {"sku": "kettle", "brand": "Acme", "price": 4000, "sale_price": 3500},
    {"sku": "shirt", "brand": "Acme", "price": 2500, "workwear": true},
    {"sku": "socks", "brand": "Acme", "price": 500, "quantity": 3, "offer": "socks"}]}' | field id)

# This refunds $3.00, since the two pairs that are left now get the staff discount.
call /workers/ann/receipts/$ID/returns --json '{"lines": [5]}'
call /workers/ann

# Ann carries on $2.00 of the $5.00 that she has left, and the rest expires.
call /seasons/1/close --json '{"carry_over": {"general": 200, "workwear": 0}}'
call /workers/ann/seasons
```

## The API

Money is in whole cents. The roles are `worker`, `register`, `manager` and `owner`, and each may do
what those before it may, except that a register can't see shifts. Only workers have allowances,
and they see only their own records.

| Route | Least role | Body |
|-|-|-|
| `POST /login` | anyone | `name`, `password`. The reply has a bearer `token` |
| `POST /logout` | worker | |
| `PUT /password` | worker | `password`, `new_password`. The reply has a new `token` |
| `GET /accounts`, `POST /accounts` | manager | `name`, `password`, `role` |
| `PUT /accounts/:name/password` | manager | `password` |
| `POST /accounts/:name/disable`, `…/enable` | manager | |
| `GET /policy` | worker | |
| `PUT /policy` | manager | as above |
| `GET /workers/:name` | worker | |
| `GET /workers/:name/shifts` | worker | |
| `POST /workers/:name/shifts` | manager | `start`, `end` |
| `DELETE /workers/:name/shifts/:id` | manager | |
| `POST /workers/:name/receipts` | register | `items`, `offers` |
| `POST /workers/:name/receipts/:id/returns` | register | `lines` |
| `POST /workers/:name/receipts/:id/exchanges` | register | `lines` to return, new `items`, `offers` |
| `GET /workers/:name/receipts`, `…/:id`, `…/:id/history` | worker | |
| `GET /workers/:name/seasons` | worker | |
| `GET /seasons` | worker | |
| `GET /seasons/:number`, `…/workers` | manager | |
| `POST /seasons/:number/close` | manager | `carry_over`, with `general` and `workwear` |
| `GET /healthz` | anyone | |

### Baskets

- An item has a `sku`, a `brand` and a regular `price`. It may have a `sale_price`, a
  `floor_price`, a `quantity`, `workwear` and an `offer`. Each unit becomes a numbered line of the
  receipt.
- An item's `offer` is a code in the basket's `offers`, which gives its deal. That's
  `{"type": "fixed_price", "quantity": 3, "price": 1000}` for "3 for $10", or `cheapest_off`, which
  takes a `percent` off the cheapest of each `quantity`.
- A sale, a return or an exchange replies with the `receipt` as it now stands, and a `transaction`
  with what's `due`, the `refund`, and each changed line `before` and `after`.

### Returns and exchanges

- If an offer loses an item, the rest of it may cost more than was paid. The store then forgoes the
  difference, which is called a *waiver*, and the lines show it as `waived`.
- Where an offer needs a waiver, **returning its items together may refund less** than returning them
  one at a time.
- A swap is only sure to be free with the same prices, floor, staff rate, offer code and deal. **The
  register has to remember the deal,** since a receipt shows only the code.

### Floor prices

- A `floor_price` is the lowest that the staff discount may take each unit, from 0 to its `price`.
  Each of a receipt's `lines` shows its own.
- It's 0 if it's left out, which changes no price or refund. A new item doesn't take over the floor
  of the one that's returned, so **send it in an exchange too.**
- A sale price, an offer or a waiver may still go below it, and a waiver may come on top of a staff
  discount. Four $90 shirts with floors of $70, at "3 for $30", cost $100. If two come back, the other
  two still cost $100, since a return never costs money.

### Excluded brands

- Brands match whatever their case, spacing, invisible characters, or style of letter, dash or
  apostrophe. I, İ, ı and i are all one letter.
- Other punctuation and accents make a different brand, so in `excluded_brands`, **list each spelling
  that a register may send.** List "Levis" as well as "Levi's", "Hermes" as well as "Hermès", and
  "Lux®" as well as "Lux".

### Seasons

- **A close can't be undone,** so try it as a preview first. It replies with the season and its
  `totals`. Each part of `carry_over` is from 0 to 10,000,000.
- **Enable anyone who is coming back before the close.** A worker who is disabled at a close carries
  nothing on from that season, even if they're enabled later.
- A season has a `number`, and a `closed_at` and `carry_over` that are null while it's open. A row is
  one worker's season: `carried_in`, `earned`, `used`, `expired` and `left`. A season's `totals` add up
  every worker's row. A worker's own list gives each row's `season`, and a season's list gives each
  worker's `name` and `has_left`.
- A transaction's `allowance_expired` is what it gave back to closed seasons that couldn't be carried
  on. A worker's `earned`, `used` and `expired` cover all seasons, and `remaining` is the first less
  the other two.

### Previews

- Add `"preview": true` to a sale, a return, an exchange or a close to see its reply without saving
  anything. Collect what the real call says, since the allowance may have moved.
- **Ask for a preview in the body.** Any other POST, PUT or DELETE with `preview` in its body gets 400
  and changes nothing. So does any POST, PUT or DELETE with a query parameter, such as
  `?preview=true`.

### Retries, lists and errors

- A register should send an `idempotency-key` header, so that a retry within a day isn't rung up
  twice.
- Lists take `limit` and `from`, and reply with `items` and `next`. Errors have an `error` code and
  a `message`.

### Shutting out an owner

1. Restart the service with an `OWNER_NAME` that no account has, and an `OWNER_PASSWORD` for it. A
   name that's already in use adds nobody and changes nothing, so pick another if you can't log in.
2. Log in as the new owner, and send `POST /accounts/:name/disable` for the old one. Their tokens stop
   working at once. If their password was stolen, `PUT /accounts/:name/password` resets it.
3. **Disabling an account doesn't disable the accounts that it added.** Go through `GET /accounts`,
   and disable or reset any that you don't trust.

An owner who is added by `OWNER_NAME` may disable, enable and reset every owner who was there before,
and every owner who is added by `POST /accounts`. No other owner can act on an owner, and nobody can
act on themselves. An owner whom an earlier version added by `OWNER_NAME`, before there was this
rule, counts as one from `POST /accounts`.

## What's proved, and what's only tested

`stet prove` checks the proofs, and `stet test --scripts` runs the tests. The proofs take the store
library's word for how it keeps rows. A proof that says "route" covers every route, and the others
cover the functions that the routes call. It's only tested that a route accepts a valid request,
passes those functions the right values and replies with their results.

The rules are numbered as in NOTES.md. A *limit* is the allowance that a worker had at a sale or an
exchange. A change that fails a check at run time saves nothing.

| Rule | Proved | Checked at run time | Only tested |
|-|-|-|-|
| 1. Never dearer than for a customer | No route saves a receipt that costs more than the ordinary price, as src/customer_price.stet states it. | | No other bundling would cost a customer less. |
| 2. Refunds stay within what was paid | No receipt refunds more than it charged, and no route charges for a return. | | |
| 3. Returning everything undoes a sale | It refunds all that was paid, and gives each season back what was drawn on it. Rows depend only on what was earned and used, and on the carry-overs. | | |
| 4. Discounts add up | The lines add up to the receipt's discount, and to what was paid. | | |
| 5. Only what was earned | Every route keeps each allowance's `earned` and `used` equal to its shifts and receipts. A sale stays within what remains. | No return, exchange or withdrawn shift overdraws a season. | A shift earns the policy's amounts, and shifts don't overlap. |
| 6. Excluded brands | No route gives a staff discount, then or later, to a line whose brand was excluded when it was added. | | The right spellings match, and the latest policy is found. |
| 7. A worker's allowance is their own | A worker can only ask about themselves, and their lists of receipts and history have only their own. Their allowance, seasons and any one receipt look the same whatever other workers do. This trusts the login, and each route to ask src/access.stet. It says nothing of timing. | Only a manager changes shifts or the policy, or closes a season. A worker can't change a receipt. | Other workers make no difference to paging or to any other reply. Each role can do just what the API's table says. |
| 8. The order of scanning | | | The whole rule is tested on drawn baskets. |
| 9. Limits | A limit is set to what the worker has, its lines stay within it, and no route changes or drops one. | | |
| 10. Refunds and waivers | An item in no offer refunds at least its cost. A sale waives nothing, and a later waiver is only on an offer that loses an item, or where there already was one. | | An offer gets a waiver when it should, and of the right amount. |
| 11. What has expired is never spent | No route saves an allowance that misses a close, or draws more on a closed season. | Each closed season matches its shifts and receipts, and a new shift counts in the open season. | A close records the carry-over that was sent, and who was disabled. |
| 12. Rows balance | Each row of a worker's allowance balances, starts with what the last one left, and has nothing negative. | | A season's totals and its list of workers show those rows. |
| 13. Floors | The staff discount alone never takes a line below its floor, and no route changes a line's floor. | | A floor that isn't reached changes no sale. |
| 14. Previews | | | The whole rule is tested on every route that writes. |
| 15. Shutting out an owner | The rank that's worked out for a new `OWNER_NAME` is above that of every account that it's given. | | It's given all the accounts, and the right owners can then act on each other. |
| 16. Offers that save nothing | Items are only bundled if their offer saves something. | | The whole rule is tested on drawn baskets. |

These are also proved:

- No route removes a receipt, gives it to another worker, loses one of its items or changes it
  without adding to its history. None rewrites history, changes a close, or lets a worker who has
  left draw more allowance. An entry in the history has just the lines that changed.
- If the allowance and the receipt's limits cover every item's full discount, a sale costs exactly the
  better price of each group, and a receipt costs at most that after a return or an exchange. If they
  don't, an item that's sold in no offer still gets as much of its discount as the allowance has left.
- A staff discount is never more than its rate, to the nearest cent, and never comes on top of a sale
  price or an offer.
- All that's left of an offer refunds at least its cost if it comes back together. An exchange costs
  at most the ordinary price of its new items, and a return that refunds nothing draws no more.
- A closed season carries on what it has left, up to the carry-over. A rise in a receipt's use counts
  in the open season, and a fall goes back latest first. A withdrawn shift comes out of its own
  season alone.

These are also only tested:

- The exact price of each line is compared with a slow model, over drawn sales, returns, exchanges
  and closes. That covers which items are bundled, which get an allowance that's short, and where the
  spare cents go.
- An even swap is free, and a waiver is never set against anything outside its offer.
- A shift's withdrawal is refused only when it has to be, and `allowance_expired` is right.
- Data that earlier versions saved still opens, with its prices and limits.
- Nothing that was acknowledged is lost or done twice in a race, a crash or a retry.
