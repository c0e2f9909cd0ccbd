// Lemmas which show that `best_total` can be worked out offer by offer. That's what lets an offer
// with a waiver be priced apart from the rest of its receipt.
part of basket

proof fn best_of_first_items(offer: Offer?, items: [Item], first: [Item], saving: Int) {
  spec public_price = first.sum(item => item.sale_price) - saving

  require items.size > 0
  require if offer?.deal is some(deal) and deal.quantity() <= items.size {
    first == items[..deal.quantity()] and public_price == bundle_price(deal, sale_prices(first))
  } else {
    first == [items[0]] and saving == 0
  }

  claim best_in_offer(offer, items)
    == min(public_price, best_apart(first)) + best_in_offer(offer, items[first.size..])
}

proof fn only_one_order(items: [Item], sorted: [Item]) {
  require is_permutation(sorted, items), sorted.sorted((a, b) => goes_before(a, b))
  claim if have_own_lines(items) { identical(in_bundling_order(items), sorted) }

  if have_own_lines(items) {
    // With no ties, a list has only one sorted order.
    permutation_sorted(in_bundling_order(items), sorted, (a, b) => goes_before(a, b))
  }
}

proof fn filter_keeps_order(items: [Item], f: fn(Item) -> Bool) {
  require have_own_lines(items)
  claim identical(in_bundling_order(items.filter(f)), in_bundling_order(items).filter(f))

  permutation_filter(in_bundling_order(items), items, f)
  prove have_own_lines(items.filter(f))
  only_one_order(items.filter(f), in_bundling_order(items).filter(f))
}

// Any one offer can be priced first.
proof fn best_offer_first(items: [Item], offer: Offer?) {
  claim best_by_offer(items)
    == best_of(offer, items) + best_by_offer(items.filter(item => item.offer != offer))
  decreases items.size

  if items.first() is some(first) and first.offer != offer {
    best_offer_first(items.filter(item => item.offer != first.offer), offer)
    other_offers_stay(items, offer, first.offer)
    prove items.filter(item => item.offer != offer).first() == first
    filters_commute(items, item => item.offer != offer, item => item.offer != first.offer)
  }
}

proof fn best_in_any_order(items: [Item], offers: [Offer?]) {
  require offers.all_distinct(offer => offer), every item in items { offers.has(item.offer) }
  claim offers.sum(offer => best_of(offer, items)) == best_by_offer(items)
  decreases items.size

  if items.first() is some(first) and offers.find(first.offer) is some(at) {
    rest = items.filter(item => item.offer != first.offer)
    best_in_any_order(rest, offers.without(at))
    prove every offer in offers.without(at) { best_of(offer, rest) == best_of(offer, items) } by {
      other_offers_stay(items, first.offer, offer)
    }

    sum_without(offers, at, offer => best_of(offer, items))
  }
}

// `f` and `g` divide the items between them, and no offer has items in both.
spec fn divide_by_offer(items: [Item], f: fn(Item) -> Bool, g: fn(Item) -> Bool) -> Bool {
  (every item in items { f(item) != g(item) }) and every one in items {
    every other in items {
      one.offer is none or one.offer != other.offer or f(one) == f(other)
    }
  }
}

proof fn best_of_apart(items: [Item], offer: Offer?, f: fn(Item) -> Bool, g: fn(Item) -> Bool) {
  require divide_by_offer(items, f, g)
  claim best_of(offer, items) == best_of(offer, items.filter(f)) + best_of(offer, items.filter(g))

  alike = items.filter(item => item.offer == offer)
  filters_commute(items, f, item => item.offer == offer)
  filters_commute(items, g, item => item.offer == offer)
  if offer is none {
    permutation_partition(alike, f, g)
    permutation_sum(alike.filter(f) + alike.filter(g), alike, item => pricing.best_alone(item))
  } else if alike.all(f) {
    filter_all(alike, f)
    filter_none(alike, g)
  } else {
    filter_all(alike, g)
    filter_none(alike, f)
  }
}

proof fn best_by_offer_apart(items: [Item], f: fn(Item) -> Bool, g: fn(Item) -> Bool) {
  require divide_by_offer(items, f, g)
  claim best_by_offer(items) == best_by_offer(items.filter(f)) + best_by_offer(items.filter(g))
  decreases items.size

  if items.first() is some(first) {
    offer = first.offer
    best_by_offer_apart(items.filter(item => item.offer != offer), f, g)
    best_offer_first(items.filter(f), offer)
    best_offer_first(items.filter(g), offer)
    filters_commute(items, f, item => item.offer != offer)
    filters_commute(items, g, item => item.offer != offer)
    best_of_apart(items, offer, f, g)
  }
}

// The better prices add up to the same in two parts, if no offer has items in both.
pub proof fn best_priced_apart(items: [Item], f: fn(Item) -> Bool, g: fn(Item) -> Bool) {
  require have_own_lines(items), divide_by_offer(items, f, g)
  claim best_total(items) == best_total(items.filter(f)) + best_total(items.filter(g))

  filter_keeps_order(items, f)
  filter_keeps_order(items, g)
  best_by_offer_apart(in_bundling_order(items), f, g)
}
