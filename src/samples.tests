// Items and offers for the tests. The staff discount is 30%, or 50% on workwear.
import ./basket { CheapestOff, FixedPrice, Item, Offer }
import ./policy { StaffRate }
import ./values { Price }

pub fn item(price: Price) -> Item {
  Item {
    line: 0,
    sku: "sku",
    brand: "Acme",
    price,
    sale_price: price,
    offer: none,
    staff_rate: StaffRate { pot: :general, percent: 30 },
  }
}

pub fn on_sale(price: Price, sale_price: Price) -> Item { Item { ..item(price), sale_price } }

pub fn workwear(price: Price) -> Item {
  Item { ..item(price), staff_rate: StaffRate { pot: :workwear, percent: 50 } }
}

pub fn excluded(price: Price) -> Item { Item { ..item(price), staff_rate: none } }

pub fn with_floor(plain: Item, floor_price: Price) -> Item { Item { ..plain, floor_price } }

pub fn two_for(price: Price) -> Offer {
  Offer { code: "two", deal: :fixed_price(FixedPrice { quantity: 2, price }) }
}

pub fn three_for(price: Price) -> Offer {
  Offer { code: "three", deal: :fixed_price(FixedPrice { quantity: 3, price }) }
}

pub fn three_for_two() -> Offer {
  Offer { code: "three", deal: :cheapest_off(CheapestOff { quantity: 3, percent: 100 }) }
}

pub fn in_offer(offer: Offer, items: [Item]) -> List<Item> {
  items.map(plain => Item { ..plain, offer })
}

pub fn numbered(items: [Item], first: Int = 1) -> List<Item> {
  List.filled_by(items.size, at => Item { ..items[at], line: first + at })
}
