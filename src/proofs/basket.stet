// Lemmas for the claims in basket.stet.
part of basket

spec fn is_dearest_first(items: [Item]) -> Bool {
  every i in 0..items.size {
    every j in 0..i { items[j].sale_price >= items[i].sale_price }
  }
}

// Sorting the whole basket puts each offer's items in order too.
proof fn sorted_then_filtered(items: [Item], sorted: [Item], offer: Offer?) {
  require is_permutation(sorted, items), is_dearest_first(sorted)

  spec alike = sorted.filter(item => item.offer == offer)
  claim is_dearest_first(alike)
  claim sale_prices(alike) == prices_in(offer, items)

  permutation_filter(sorted, items, item => item.offer == offer)
  permutation_map(alike, items.filter(item => item.offer == offer), item => Int(item.sale_price))
  prove is_dearest_first(alike)
  prove is_permutation(sale_prices(alike), prices_in(offer, items))
  permutation_sorted(sale_prices(alike), prices_in(offer, items), (a, b) => a > b)
}

// The offers can be priced in any order.
proof fn offer_by_offer(items: [Item], offers: [Offer?]) {
  require offers.all_distinct(offer => offer), every item in items { offers.has(item.offer) }
  claim offers.sum(offer => offer_price(offer, prices_in(offer, items))) == customer_price(items)
  decreases items.size

  if items.first() is some(first) and offers.find(first.offer) is some(at) {
    rest = items.filter(item => item.offer != first.offer)
    offer_by_offer(rest, offers.without(at))
    prove every offer in offers.without(at) {
      prices_in(offer, rest) == prices_in(offer, items)
    } by {
      prove offer != first.offer
      other_offers_stay(items, first.offer, offer)
    }

    sum_without(offers, at, offer => offer_price(offer, prices_in(offer, items)))
  } else {
    prove every offer in offers { offer_price(offer, prices_in(offer, items)) == 0 }
  }
}

proof fn other_offers_stay(items: [Item], removed: Offer?, offer: Offer?) {
  require offer != removed
  claim items.filter(item => item.offer != removed).filter(item => item.offer == offer)
    == items.filter(item => item.offer == offer)
}

proof fn count_by_offers(items: [Item], by_offer: Map<Offer?, List<Item>>, wanted: Item) {
  require every item in items { by_offer.has(item.offer) }
  require every offer, alike in by_offer {
    identical(alike, items.filter(item => item.offer == offer))
  }

  claim by_offer.entry_list().sum(entry => entry.value.count_of(wanted)) == items.count_of(wanted)
}

pub proof fn in_order_by_neighbors(items: [Item]) {
  require every at in 1..items.size { items[at - 1].line < items[at].line }
  claim in_line_order(items)
}

// If each item is in one of the groups, then joined together they're the basket.
pub proof fn groups_joined(found: [Group], items: [Item]) {
  require every item: Item { count_in(found, item) == items.count_of(item) }
  claim is_permutation(found.flat_map(group => group.items), items)

  joined = found.flat_map(group => group.items)
  prove every item in joined + items { joined.count_of(item) == items.count_of(item) } by {
    count_joined(found, item)
  }
}

proof fn count_joined(found: [Group], item: Item) {
  claim found.flat_map(group => group.items).count_of(item) == count_in(found, item)
}

proof fn filters_commute(items: [Item], f: fn(Item) -> Bool, g: fn(Item) -> Bool) {
  claim identical(items.filter(f).filter(g), items.filter(g).filter(f))
}

// Any one offer can be priced first.
proof fn offer_first(items: [Item], offer: Offer?) {
  claim customer_price(items)
    == offer_price(offer, prices_in(offer, items))
      + customer_price(items.filter(item => item.offer != offer))
  decreases items.size

  if items.first() is some(first) and first.offer != offer {
    rest = items.filter(item => item.offer != first.offer)
    others = items.filter(item => item.offer != offer)
    offer_first(rest, offer)
    other_offers_stay(items, offer, first.offer)
    prove others.first() == first
    filters_commute(items, item => item.offer != offer, item => item.offer != first.offer)
  }
}

// A basket costs a customer the same in two parts, if no offer has items in both.
pub proof fn priced_apart(items: [Item], f: fn(Item) -> Bool, g: fn(Item) -> Bool) {
  require every item in items { f(item) != g(item) }
  require every one in items {
    every other in items {
      one.offer is none or one.offer != other.offer or f(one) == f(other)
    }
  }

  claim customer_price(items) == customer_price(items.filter(f)) + customer_price(items.filter(g))
  decreases items.size

  if items.first() is some(first) {
    offer = first.offer
    rest = items.filter(item => item.offer != offer)
    priced_apart(rest, f, g)
    offer_first(items.filter(f), offer)
    offer_first(items.filter(g), offer)
    filters_commute(items, f, item => item.offer != offer)
    filters_commute(items, g, item => item.offer != offer)
    one_offer_apart(items, offer, f, g)
  }
}

proof fn one_offer_apart(items: [Item], offer: Offer?, f: fn(Item) -> Bool, g: fn(Item) -> Bool) {
  require every item in items { f(item) != g(item) }
  require offer is none
    or (every item in items { item.offer != offer or f(item) })
    or every item in items { item.offer != offer or g(item) }

  claim offer_price(offer, prices_in(offer, items))
    == offer_price(offer, prices_in(offer, items.filter(f)))
      + offer_price(offer, prices_in(offer, items.filter(g)))

  alike = items.filter(item => item.offer == offer)
  filters_commute(items, f, item => item.offer == offer)
  filters_commute(items, g, item => item.offer == offer)
  if offer is none {
    no_offer_price(items)
    no_offer_price(items.filter(f))
    no_offer_price(items.filter(g))
    permutation_partition(alike, f, g)
    permutation_sum(alike.filter(f) + alike.filter(g), alike, item => Int(item.sale_price))
  } else if alike.all(f) {
    filter_all(alike, f)
    filter_none(alike, g)
  } else {
    filter_all(alike, g)
    filter_none(alike, f)
  }
}

proof fn no_offer_price(items: [Item]) {
  claim offer_price(none, prices_in(none, items))
    == items.filter(item => item.offer == none).sum(item => item.sale_price)

  loose = items.filter(item => item.offer == none)
  permutation_sum(prices_in(none, items), sale_prices(loose), price => price)
}
