// Lemmas for the claims in basket.stet.
part of basket

spec fn is_dearest_first(items: [Item]) -> Bool {
  every i in 0..items.size {
    every j in 0..i { items[j].sale_price >= items[i].sale_price }
  }
}

// Sorting the whole basket puts each offer's items in order too.
proof fn sorted_then_filtered(items: [Item], sorted: [Item], offer: Offer?) {
  require is_permutation(sorted, items), is_dearest_first(sorted)

  spec alike = sorted.filter(item => item.offer == offer)
  claim is_dearest_first(alike)
  claim sale_prices(alike) == prices_in(offer, items)

  permutation_filter(sorted, items, item => item.offer == offer)
  permutation_map(alike, items.filter(item => item.offer == offer), item => Int(item.sale_price))
  prove is_dearest_first(alike)
  prove is_permutation(sale_prices(alike), prices_in(offer, items))
  permutation_sorted(sale_prices(alike), prices_in(offer, items), (a, b) => a > b)
}

// The offers can be priced in any order.
proof fn offer_by_offer(items: [Item], offers: [Offer?]) {
  require offers.all_distinct(offer => offer), every item in items { offers.has(item.offer) }
  claim offers.sum(offer => offer_price(offer, prices_in(offer, items))) == customer_price(items)
  decreases items.size

  if items.first() is some(first) and offers.find(first.offer) is some(at) {
    rest = items.filter(item => item.offer != first.offer)
    offer_by_offer(rest, offers.without(at))
    prove every offer in offers.without(at) {
      prices_in(offer, rest) == prices_in(offer, items)
    } by {
      prove offer != first.offer
      other_offers_stay(items, first.offer, offer)
    }

    sum_without(offers, at, offer => offer_price(offer, prices_in(offer, items)))
  } else {
    prove every offer in offers { offer_price(offer, prices_in(offer, items)) == 0 }
  }
}

proof fn other_offers_stay(items: [Item], removed: Offer?, offer: Offer?) {
  require offer != removed
  claim items.filter(item => item.offer != removed).filter(item => item.offer == offer)
    == items.filter(item => item.offer == offer)
}

proof fn count_by_offers(items: [Item], by_offer: Map<Offer?, List<Item>>, wanted: Item) {
  require every item in items { by_offer.has(item.offer) }
  require every offer, alike in by_offer {
    identical(alike, items.filter(item => item.offer == offer))
  }

  claim by_offer.entry_list().sum(entry => entry.value.count_of(wanted)) == items.count_of(wanted)
}

pub proof fn in_order_by_neighbors(items: [Item]) {
  require every at in 1..items.size { items[at - 1].line < items[at].line }
  claim in_line_order(items)
}

// If each item is in one of the groups, then joined together they're the basket.
pub proof fn groups_joined(found: [Group], items: [Item]) {
  require every item: Item { count_in(found, item) == items.count_of(item) }
  claim is_permutation(found.flat_map(group => group.items), items)

  joined = found.flat_map(group => group.items)
  prove every item in joined + items { joined.count_of(item) == items.count_of(item) } by {
    count_joined(found, item)
  }
}

proof fn count_joined(found: [Group], item: Item) {
  claim found.flat_map(group => group.items).count_of(item) == count_in(found, item)
}
