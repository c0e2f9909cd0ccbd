// Products for tests to draw. Each test file has its own short tables of prices, offers and floors,
// which are chosen to cause the ties that its tests are about. They have to stay variants: drawing
// a position in a list instead was tried, and it missed bugs in settling ties that these find.
import ./basket { Item, Offer }
import ./samples
import ./values { Label, Percent, Price }

pub trait PriceTag {
  // The SKU, the regular price and the sale price.
  terms(self) -> (Label, Price, Price)
}

pub trait FloorLevel { percent_of_price(self) -> Percent }

pub type Sort = general | workwear | excluded

pub data Product<Tag, Promotion, Floor> { tag: Tag, sort: Sort, promotion: Promotion, floor: Floor }

// `offer` is the one that the product's promotion stands for.
pub fn item_of<Tag: PriceTag, Promotion, Floor: FloorLevel>(
  product: Product<Tag, Promotion, Floor>,
  offer: Offer?,
) -> Item {
  (sku, price, sale_price) = product.tag.terms()
  Item {
    ..match product.sort {
      :general => samples.item(price)
      :workwear => samples.workwear(price)
      :excluded => samples.excluded(price)
    },
    sku,
    sale_price,
    floor_price: price * product.floor.percent_of_price() / 100,
    offer,
  }
}
