// The most that a worker with enough allowance is promised to pay, for claims to use. Each bundle
// costs the better of its deal and its items' own best prices. This makes no groups, but it does
// share `bundling_order` with the code that makes them.
part of basket

// `groups` is proved to give the same, as `pricing.best_price(groups(items))`, if the items have
// their own lines.
pub spec fn best_total(items: [Item]) -> Int {
  opaque
  best_by_offer(in_bundling_order(items))
}

// No two different items have the same line, so none tie in the order of bundling.
pub spec fn have_own_lines(items: [Item]) -> Bool {
  opaque
  every one in items {
    every other in items { one.line != other.line or one == other }
  }
}

spec fn best_by_offer(items: [Item]) -> Int {
  decreases items.size

  first = items.first() else return 0
  best_of(first.offer, items) + best_by_offer(items.filter(item => item.offer != first.offer))
}

spec fn best_of(offer: Offer?, items: [Item]) -> Int {
  best_in_offer(offer, items.filter(item => item.offer == offer))
}

spec fn best_apart(items: [Item]) -> Int { items.sum(item => pricing.best_alone(item)) }

spec fn best_in_offer(offer: Offer?, items: [Item]) -> Int {
  decreases items.size

  deal = offer?.deal else return best_apart(items)
  size = deal.quantity()
  if items.size < size { return best_apart(items) }
  min(bundle_price(deal, sale_prices(items[..size])), best_apart(items[..size]))
    + best_in_offer(offer, items[size..])
}

spec fn goes_before(one: Item, other: Item) -> Bool {
  one.bundling_order() < other.bundling_order()
}

spec fn in_bundling_order(items: [Item]) -> [Item] {
  claim is_permutation(result, items) and result.sorted((a, b) => goes_before(a, b))

  last = items.last() else return []
  others = in_bundling_order(items[..items.size - 1])
  proof permutation_partition(
    others,
    item => not goes_before(last, item),
    item => goes_before(last, item),
  )
  others.filter(item => not goes_before(last, item))
    + [last]
    + others.filter(item => goes_before(last, item))
}
