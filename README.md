# Staff Discount Allowance

An HTTP service that applies a capped staff discount to shopping baskets. Each completed shift adds
to a worker's two allowances, a general one and one for workwear. Each group of items in a basket
gets the better of its public price and the staff discount, until the allowance runs out. Returns
and exchanges reprice what's kept, and record their effect on every line.

NOTES.md has the decisions that SPEC.md left open, and the finer rules of pricing.

## Running it

    stet build
    OWNER_NAME=boss OWNER_PASSWORD='a long password' tmp/main

That adds the owner's account, listens on 127.0.0.1:8080 and saves its data in data/. `HOST`, `PORT`
and `DATA` change those. In another shell:

```sh
call() { curl -s "127.0.0.1:8080$1" -H "Authorization: Bearer $TOKEN" "${@:2}"; echo; }
field() { python3 -c "import json, sys; print(json.load(sys.stdin)['$1'])"; }

TOKEN=$(curl -s 127.0.0.1:8080/login --json '{"name": "boss", "password": "a long password"}' | field token)
call /policy -X PUT --json '{"general": {"percent": 30, "per_shift": 2000},
  "workwear": {"percent": 50, "per_shift": 1000}, "excluded_brands": ["Lux"]}'
call /accounts --json '{"name": "ann", "password": "her own password", "role": "worker"}'
call /workers/ann/shifts --json '{"start": "2026-12-01T09:00:00Z", "end": "2026-12-01T17:00:00Z"}'

# $53.00 is due: $28.00 for the kettle, $15.00 for the shirt, and three pairs of socks for two.
ID=$(call /workers/ann/receipts --json '{
  "offers": {"socks": {"type": "cheapest_off", "quantity": 3, "percent": 100}},
  "items": [
    {"sku": "kettle", "brand": "Acme", "price": 4000, "sale_price": 3500},
    {"sku": "shirt", "brand": "Acme", "price": 2500, "workwear": true},
    {"sku": "socks", "brand": "Acme", "price": 500, "quantity": 3, "offer": "socks"}]}' | field id)

# This refunds $3.00, since the two pairs that are left now get the staff discount.
call /workers/ann/receipts/$ID/returns --json '{"lines": [5]}'
call /workers/ann
```

## The API

Money is in whole cents. The roles are `worker`, `register`, `manager` and `owner`, and each may do
what those before it may, except that a register can't see shifts. Only workers have allowances,
and they see only their own records.

| Route | Least role | Body |
|-|-|-|
| `POST /login` | anyone | `name`, `password`. The reply has a bearer `token` |
| `POST /logout` | worker | |
| `PUT /password` | worker | `password`, `new_password`. The reply has a new `token` |
| `GET /accounts`, `POST /accounts` | manager | `name`, `password`, `role` |
| `PUT /accounts/:name/password` | manager | `password` |
| `POST /accounts/:name/disable`, `…/enable` | manager | |
| `GET /policy` | worker | |
| `PUT /policy` | manager | as above |
| `GET /workers/:name` | worker | |
| `GET /workers/:name/shifts` | worker | |
| `POST /workers/:name/shifts` | manager | `start`, `end` |
| `DELETE /workers/:name/shifts/:id` | manager | |
| `POST /workers/:name/receipts` | register | `items`, `offers` |
| `POST /workers/:name/receipts/:id/returns` | register | `lines` |
| `POST /workers/:name/receipts/:id/exchanges` | register | `lines` to return, new `items`, `offers` |
| `GET /workers/:name/receipts`, `…/:id`, `…/:id/history` | worker | |
| `GET /healthz` | anyone | |

- An item has a `sku`, a `brand` and a regular `price`. It may have a `sale_price`, a `quantity`,
  `workwear` and an `offer`. Each unit becomes a numbered line of the receipt.
- An offer is `{"type": "fixed_price", "quantity": 3, "price": 1000}` for "3 for $10", or
  `cheapest_off`, which takes a `percent` off the cheapest of each `quantity`.
- A sale, a return or an exchange replies with the `receipt` as it now stands, and a `transaction`
  with what's `due`, the `refund`, and each changed line `before` and `after`. Add `"preview": true`
  to see that without saving it. Collect what the real call says, since the allowance may have moved.
- A register should send an `idempotency-key` header, so that a retry within a day isn't rung up
  twice.
- Lists take `limit` and `from`, and reply with `items` and `next`. Errors have an `error` code and
  a `message`.

## What's proved

- After a sale, a return or an exchange, the worker has paid no more than the ordinary price of what
  they keep. Working out that price, with its bundles and offers, is only tested.
- A receipt's refunds never exceed its charges, and a return never charges anything.
- Returning everything refunds all that was paid, and gives back exactly the allowance that was used.
- The discounts on a receipt's lines add up to its discount, and what they cost adds up to what was
  paid, to the cent.
- Pricing stays within each of the two allowances that it's given. No line gets more than its staff
  rate, to the nearest cent, or gets it on top of a public discount. An item with no rate gets none.
  Finding an item's rate, and so excluding its brand, is only tested.
- No route can make a worker's allowance differ from what their shifts earned and their receipts
  use, change a receipt without adding to its history, or rewrite that history.

**Checked at run time, on every change:** nobody has used more than they've earned, only managers
change the policy or shifts, and workers can't change receipts.

**Only tested:** that each group really gets the better price, and the order in which the allowance
is spent (against a slow model); that each kept item is on exactly one line; that an even swap is
free; the line changes in the history; that shifts don't overlap; who may see what; and races,
crashes and retries.
