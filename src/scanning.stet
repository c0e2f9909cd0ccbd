// The basket as a register sends it, and how that becomes items to price.
import error
import json { Json }
import ./basket { Deal, Item, Offer }
import ./policy { Policy }
import ./receipt
import ./values { Label, Price }

const max_lines = 500

type Quantity = Int where 1 <= it <= max_lines

// `offer` is a key of the basket's `offers`.
pub data Scan is Json {
  sku: Label,
  brand: Label,
  price: Price,
  sale_price: Price? = none,
  floor_price: Price = 0,
  quantity: Quantity = 1,
  workwear: Bool = false,
  offer: Label? = none,
}

pub type Scans = List<Scan> where 1 <= it.size <= max_lines

spec fn is_unit_of(item: Item, scan: Scan, offers: Map<Text, Deal>) -> Bool {
  item.sku == scan.sku
    and item.brand == scan.brand
    and item.price == scan.price
    and item.sale_price == (scan.sale_price else scan.price)
    and item.floor_price == scan.floor_price
    and item.offer?.code == scan.offer
    and (if item.offer is some(offer) { offers.get(offer.code) == offer.deal } else { true })
}

// Gives each unit a line of its own, so that it can have its own discounts and be returned alone.
pub fn items(
  scans: [Scan],
  offers: Map<Text, Deal>,
  policy: Policy,
  lines_before: Int = 0,
) -> List<Item> {
  claim if succeeds { receipt.are_next(result, lines_before) }
  claim if succeeds {
    result.size == scans.sum(scan => scan.quantity) >= scans.size
  }

  claim if succeeds {
    spec today = policy.rates()
    every item in result { item.respects(today) }
  }

  // Each item is one that was scanned, at the rate that the policy gives it.
  claim if succeeds {
    spec today = policy.rates()
    every item in result {
      scans.any(
        scan => is_unit_of(item, scan, offers)
          and item.staff_rate == today.for_item(scan.brand, scan.workwear)
      )
    }
  }

  if lines_before + scans.sum(scan => Int(scan.quantity)) > max_lines {
    fail error.bad_request("A receipt has at most {max_lines} lines.", code: "too_many_lines")
  }

  rates = policy.rates()
  var found = List<Item>()
  for at, scan in scans {
    sale_price = scan.sale_price else scan.price
    if sale_price > scan.price {
      fail error.with_field(error.bad_request("is more than the price"), "items[{at}].sale_price")
    }

    if scan.floor_price > scan.price {
      fail error.with_field(error.bad_request("is more than the price"), "items[{at}].floor_price")
    }

    offer = if scan.offer is some(code) {
      deal = error.check_field("items[{at}].offer", offers.get(code), "isn't one of the offers")
      some(Offer { code, deal })
    } else {
      none
    }

    staff_rate = rates.for_item(scan.brand, scan.workwear)
    for _ in 0..scan.quantity {
      found.push(Item {
        line: lines_before + found.size + 1,
        sku: scan.sku,
        brand: scan.brand,
        price: scan.price,
        sale_price,
        offer,
        staff_rate,
        floor_price: scan.floor_price,
      })
    }
  }

  found
}
