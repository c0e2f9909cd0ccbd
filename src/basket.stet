// What's in a basket, how its items fall into groups, and what an ordinary customer pays for them.
part best_price, customer_price, proofs/basket, proofs/best_price

import json { Json }
import ./allowance { Cents }
import ./policy { Rates, StaffRate }
import ./pricing
import ./values { Label, Percent, Price }

pub type BundleSize = Int where 2 <= it <= 1000

// "3 for $10".
pub data FixedPrice { quantity: BundleSize, price: Price }

// "3 for 2", which takes 100 percent off the cheapest, or "buy one, get one half price".
pub data CheapestOff { quantity: BundleSize, percent: Percent }

pub type Deal = fixed_price(FixedPrice) | cheapest_off(CheapestOff)
pub Deal is Json { tag = :member("type") }

// A multi-buy offer. Items are bundled together only if both its code and its deal are the same.
pub data Offer { code: Label, deal: Deal }

// One unit of a product. `line` is its number on the receipt, and `sale_price` is the same as
// `price` if it isn't on sale. It has no `staff_rate` if its brand is excluded, and the staff
// discount can't take it below `floor_price`.
pub data Item {
  line: Int,
  sku: Label,
  brand: Label,
  price: Price,
  sale_price: Price,
  offer: Offer?,
  staff_rate: StaffRate?,
  floor_price: Price = 0,
} where sale_price <= price and floor_price <= price

// Each item has a higher line number than the one before it, so no two have the same.
pub spec fn in_line_order(items: [Item]) -> Bool {
  every i in 0..items.size {
    every j in 0..i { items[j].line < items[i].line }
  }
}

pub fn Item.respects(self, rates: Rates) -> Bool {
  @staff_rate is none or not rates.excludes(@brand)
}

pub fn Item.has_same_terms(self, other: Item) -> Bool {
  @price == other.price
    and @sale_price == other.sale_price
    and @floor_price == other.floor_price
    and @offer == other.offer
    and @staff_rate == other.staff_rate
}

// Half a cent is rounded in the customer's favor.
pub fn percent_of(price: Price, percent: Percent) -> Price {
  claim result <= price
  claim -50 < 100 * result - price * percent <= 50

  (price * percent + 50) / 100
}

// The staff discount that the item gets if there's allowance for all of it.
pub fn Item.most_staff_discount(self) -> Price {
  min(percent_of(@price, @staff_rate?.percent else 0), @price - @floor_price)
}

// How much the floor takes off the item's staff discount. Ties for the allowance are settled by
// this, and not by the discount itself, so that they fall as they would without floors wherever no
// floor is reached.
pub fn Item.lost_to_floor(self) -> Price {
  claim if @floor_price == 0 { result == 0 }

  percent_of(@price, @staff_rate?.percent else 0) - @most_staff_discount()
}

fn Deal.quantity(self) -> BundleSize {
  match self {
    :fixed_price(deal) => deal.quantity
    :cheapest_off(deal) => deal.quantity
  }
}

// A deal comes off the sale prices, and is ignored if it would cost more than they do.
fn Deal.saving(self, bundle: [Item]) -> Cents {
  require not bundle.is_empty()
  claim result <= bundle.sum(item => item.sale_price)
  claim if is_dearest_first(bundle) {
    sale_prices(bundle).sum() - result == bundle_price(self, sale_prices(bundle))
  }

  match self {
    :fixed_price(deal) => max(bundle.sum(item => item.sale_price) - deal.price, 0)
    :cheapest_off(deal) => {
      cheapest = bundle.min_by(item => item.sale_price) else panic("a bundle has items")
      percent_of(cheapest.sale_price, deal.percent)
    }
  }
}

// Items that are priced together: one whole bundle of a multi-buy offer, or else a single item.
pub type Group { pub readonly items: List<Item>, pub readonly offer_saving: Cents }
  claim @offer_saving <= @items.sum(item => item.sale_price)
  // Only a saving ties items together.
  claim if @offer_saving == 0 { @items.size == 1 } else { is_bundle(@items) }

pub spec fn is_bundle(items: [Item]) -> Bool {
  items.first()?.offer is some(offer)
    and items.size == offer.deal.quantity()
    and items.all(item => item.offer == offer)
}

pub fn Group.ordinary_price(self) -> Int {
  claim result == @customer_price()

  @items.sum(item => item.sale_price) - @offer_saving
}

// The same with no risk of overflow, so that claims can add it up.
pub spec fn Group.customer_price(self) -> Int {
  @items.sum(item => item.sale_price) - @offer_saving
}

pub spec fn count_in(found: [Group], item: Item) -> Int {
  found.sum(group => group.items.count_of(item))
}

// The items are one group if their offer saves something on them, and are otherwise each single.
fn as_groups(items: [Item], offer_saving: Cents) -> List<Group> {
  spec public_price = items.sum(item => item.sale_price) - offer_saving
  proved require public_price >= 0 and (offer_saving == 0 or is_bundle(items))
  claim result.sum(group => group.customer_price()) == public_price
  claim pricing.best_price(result) == min(public_price, best_apart(items))
  claim every item: Item { count_in(result, item) == items.count_of(item) }

  if offer_saving > 0 { return [Group { items, offer_saving }] }
  items.map(item => Group { items: [item], offer_saving })
}

// Divides items that all have this offer into bundles, in order, and leaves the rest single.
fn add_groups(edit found: List<Group>, offer: Offer?, items: [Item]) {
  proved require is_dearest_first(items) and items.all(item => item.offer == offer)
  claim found.sum(group => group.customer_price())
    == (old found).sum(group => group.customer_price()) + offer_price(offer, sale_prices(items))
  claim pricing.best_price(found) == pricing.best_price(old found) + best_in_offer(offer, items)
  claim every item: Item {
    count_in(found, item) == count_in(old found, item) + items.count_of(item)
  }

  var at = 0
  while at < items.size {
    spec rest = sale_prices(items[at..])

    invariant found.sum(group => group.customer_price()) + offer_price(offer, rest)
      == (old found).sum(group => group.customer_price()) + offer_price(offer, sale_prices(items))
    invariant pricing.best_price(found) + best_in_offer(offer, items[at..])
      == pricing.best_price(old found) + best_in_offer(offer, items)

    // Each item so far is in just one of the new groups.
    invariant every item: Item {
      count_in(found, item) == count_in(old found, item) + items[..at].count_of(item)
    }

    (size, saving) = if offer is some(multi_buy) and multi_buy.deal.quantity() <= items.size - at {
      quantity = multi_buy.deal.quantity()
      (Int(quantity), multi_buy.deal.saving(items[at..at + quantity]))
    } else {
      (1, 0)
    }

    next = items[at..at + size]
    proof best_of_first_items(offer, items[at..], next, saving)
    at += size

    // Those are the first bundle of what was left, or its first item.
    prove rest[..size] == sale_prices(next)
    prove rest[size..] == sale_prices(items[at..])

    // So their price and that of what's left now add up to the same.
    prove offer_price(offer, rest)
      == next.sum(item => item.sale_price) - saving + offer_price(offer, sale_prices(items[at..]))

    found.append(as_groups(next, saving))
  }
}

// An excluded brand comes first, then general, and then workwear.
pub fn Item.pot_rank(self) -> Int {
  match @staff_rate?.pot {
    none => 0
    some(:general) => 1
    some(:workwear) => 2
  }
}

// The dearest items are bundled first, which saves the customer the most. Of those that cost the
// same, the one with the largest staff discount is left over, and then the one with the best rate.
fn Item.bundling_order(self) -> (Int, Int, Int, Int, Int, Int) {
  (-@sale_price, -@price, @most_staff_discount(), @staff_rate?.percent else 0, @pot_rank(), @line)
}

pub fn groups(items: [Item]) -> List<Group> {
  claim every item: Item { count_in(result, item) == items.count_of(item) }
  claim result.sum(group => group.customer_price()) == customer_price(items)
  claim if have_own_lines(items) { pricing.best_price(result) == best_total(items) }

  dearest_first = items.sorted_by(item => item.bundling_order())
  by_offer = dearest_first.group_by(item => item.offer)
  var found = List<Group>()
  entries = by_offer.entry_list()
  for at, entry in entries {
    invariant found.sum(group => group.customer_price())
      == entries[..at].sum(done => offer_price(done.key, prices_in(done.key, items)))
    invariant pricing.best_price(found)
      == entries[..at].sum(done => best_of(done.key, dearest_first))
    invariant every item: Item {
      count_in(found, item) == entries[..at].sum(done => done.value.count_of(item))
    }

    prove entry.value == dearest_first.filter(item => item.offer == entry.key)
    proof sorted_then_filtered(items, dearest_first, entry.key)
    add_groups(edit found, entry.key, entry.value)
  }

  proof offer_by_offer(items, entries.map(entry => entry.key))
  proof best_in_any_order(dearest_first, entries.map(entry => entry.key))
  prove pricing.best_price(found) == best_by_offer(dearest_first)
  proof only_one_order(items, dearest_first)
  prove every item: Item { count_in(found, item) == items.count_of(item) } by {
    count_by_offers(dearest_first, by_offer, item)
  }

  found
}

// What a customer with no staff discount pays.
pub fn ordinary_price(items: [Item]) -> Int {
  claim result == customer_price(items)

  groups(items).sum(group => group.ordinary_price())
}
