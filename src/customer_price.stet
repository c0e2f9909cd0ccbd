// What an ordinary customer pays, written out from NOTES.md for claims to use. It shares nothing
// with the code that groups and prices a basket, which is proved to agree with it.
part of basket

// The items of each offer are priced together, and so are those that have none.
pub spec fn customer_price(items: [Item]) -> Int {
  decreases items.size

  first = items.first() else return 0
  offer_price(first.offer, prices_in(first.offer, items))
    + customer_price(items.filter(item => item.offer != first.offer))
}

// The sale prices of the items that have this offer, from the dearest down.
spec fn prices_in(offer: Offer?, items: [Item]) -> [Int] {
  descending(sale_prices(items.filter(item => item.offer == offer)))
}

spec fn sale_prices(items: [Item]) -> [Int] { items.map(item => Int(item.sale_price)) }

spec fn descending(prices: [Int]) -> [Int] {
  claim is_permutation(result, prices) and result.sorted((a, b) => a > b)

  last = prices.last() else return []
  others = descending(prices[..prices.size - 1])
  proof permutation_partition(others, price => price >= last, price => price < last)
  others.filter(price => price >= last) + [last] + others.filter(price => price < last)
}

// Each whole bundle gets the deal, and what's left over costs its own price.
spec fn offer_price(offer: Offer?, prices: [Int]) -> Int {
  decreases prices.size

  deal = offer?.deal else return prices.sum()
  size = match deal {
    :fixed_price(fixed) => fixed.quantity
    :cheapest_off(off) => off.quantity
  }

  if prices.size < size { return prices.sum() }
  bundle_price(deal, prices[..size]) + offer_price(offer, prices[size..])
}

spec fn bundle_price(deal: Deal, prices: [Int]) -> Int {
  match deal {
    :fixed_price(fixed) => min(prices.sum(), fixed.price)
    :cheapest_off(off) => prices.sum() - ((prices.last() else 0) * off.percent + 50) / 100
  }
}
