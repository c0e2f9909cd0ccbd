// Receipts as the API shows them.
import json { Json }
import ./allowance { Amounts }
import ./basket
import ./policy { StaffRate }
import ./pricing { Line }
import ./receipt { Receipt }

// `discount` is the sum of the kinds before it, and `paid` is the price less that.
pub data Figures is Json {
  price: Int,
  sale_discount: Int,
  offer_discount: Int,
  staff_discount: Int,
  discount: Int,
  paid: Int,
}

fn figures(line: Line) -> Figures {
  Figures {
    price: line.item.price,
    sale_discount: line.sale_discount,
    offer_discount: line.offer_discount,
    staff_discount: line.staff_discount,
    discount: line.discount(),
    paid: line.paid(),
  }
}

data LineView is Json {
  line: Int,
  sku: Text,
  brand: Text,
  offer: Text?,
  staff_rate: StaffRate?,
  amounts: Figures,
}

fn line_view(line: Line) -> LineView {
  LineView {
    line: line.item.line,
    sku: line.item.sku,
    brand: line.item.brand,
    offer: line.item.offer?.code,
    staff_rate: line.item.staff_rate,
    amounts: figures(line),
  }
}

pub data ReceiptView is Json {
  price: Int,
  discount: Int,
  paid: Int,
  ordinary_price: Int,
  allowance_used: Amounts,
  lines: List<LineView>,
}

// The totals come from the money that changed hands, and not from adding up the lines.
pub fn receipt_view(receipt: Receipt) -> ReceiptView {
  claim result.lines.sum(line => line.amounts.discount) == result.discount
  claim result.lines.sum(line => line.amounts.paid) == result.paid

  price = receipt.kept.sum(line => Int(line.item.price))
  paid = receipt.charged
  ReceiptView {
    price,
    discount: price - paid,
    paid,
    ordinary_price: basket.ordinary_price(receipt.kept.map(line => line.item)),
    allowance_used: receipt.used,
    lines: receipt.kept.map(line_view),
  }
}
