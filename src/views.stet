// Receipts as the API shows them.
import json { Json }
import ./allowance { Amounts }
import ./basket
import ./history { Figures, figures }
import ./policy { StaffRate }
import ./pricing { Line }
import ./receipt { Receipt }

data LineView is Json {
  line: Int,
  sku: Text,
  brand: Text,
  offer: Text?,
  staff_rate: StaffRate?,
  floor_price: Int,
  amounts: Figures,
}

fn line_view(line: Line) -> LineView {
  LineView {
    line: line.item.line,
    sku: line.item.sku,
    brand: line.item.brand,
    offer: line.item.offer?.code,
    staff_rate: line.item.staff_rate,
    floor_price: line.item.floor_price,
    amounts: figures(line),
  }
}

data ReturnedView is Json { line: Int, sku: Text, brand: Text, price: Int }

// `price`, `discount`, `paid` and `ordinary_price` are those of the lines that are kept.
pub data ReceiptView is Json {
  charged: Int,
  refunded: Int,
  price: Int,
  discount: Int,
  paid: Int,
  ordinary_price: Int,
  allowance_used: Amounts,
  lines: List<LineView>,
  returned: List<ReturnedView>,
}

// The totals come from the money that changed hands, and not from adding up the lines.
pub fn receipt_view(receipt: Receipt) -> ReceiptView {
  claim result.lines.sum(line => line.amounts.discount) == result.discount
  claim result.lines.sum(line => line.amounts.paid) == result.paid
  claim result.ordinary_price == basket.customer_price(receipt.kept.map(line => line.item))

  price = receipt.kept.sum(line => Int(line.item.price))
  paid = receipt.paid()
  ReceiptView {
    charged: receipt.charged,
    refunded: receipt.refunded,
    price,
    discount: price - paid,
    paid,
    ordinary_price: basket.ordinary_price(receipt.kept_items()),
    allowance_used: receipt.used,
    lines: receipt.kept.map(line_view),
    returned: receipt.returned.map(item => {
      ReturnedView { line: item.line, sku: item.sku, brand: item.brand, price: item.price }
    }),
  }
}
