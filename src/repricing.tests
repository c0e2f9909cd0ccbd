// Most of this module is tested through whole receipts, in receipt.tests and model.tests.
import ./samples { item, numbered, on_sale }

test "a waived amount is shared in proportion to what each line costs" {
  items = numbered([item(0), on_sale(9000, 1000), item(3000)])
  lines = pricing.price(items, Budget { total: Amounts { general: 900 } })
  expect waive_above(lines, 2100).map(line => Int(line.waived)) == [0, 323, 677]
}
