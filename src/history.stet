// The record of each change to a receipt, with its effect on every line.
import json { Json }
import ./allowance { Amounts, Cents }
import ./pricing { Line }
import ./receipt { Receipt }

// `discount` is the sum of the kinds before it, and `paid` is the price less that.
pub data Figures is Json {
  price: Int,
  sale_discount: Int,
  offer_discount: Int,
  staff_discount: Int,
  waived: Int,
  discount: Int,
  paid: Int,
}

pub fn figures(line: Line) -> Figures {
  Figures {
    price: line.item.price,
    sale_discount: line.sale_discount,
    offer_discount: line.offer_discount,
    staff_discount: line.staff_discount,
    waived: line.waived,
    discount: line.discount(),
    paid: line.paid(),
  }
}

// A line that was bought has no `before`, and one that was returned has no `after`.
pub data LineChange is Json { line: Int, sku: Text, before: Figures?, after: Figures? }

pub type Kind = sale | returned | exchange
pub Kind is Json { returned as "return" }

// `due` is what the register collects, and `refund` is what it pays out. `by` is its account's
// name. All of this is for the worker to see, so it's sent as it's stored.
pub data Transaction is Json {
  kind: Kind,
  at: Moment,
  by: Text,
  due: Cents,
  refund: Cents,
  allowance_used_before: Amounts,
  allowance_used_after: Amounts,
  changes: List<LineChange>,
}

// Lines that stayed as they were are left out.
fn line_changes(before: [Line], after: [Line]) -> List<LineChange> {
  var changes = List<LineChange>(), unmatched = Map.of(before, line => (line.item.line, line))
  for line in after {
    earlier = unmatched.swap_remove(line.item.line).map(figures)
    if earlier == figures(line) { continue }
    changes.push(LineChange {
      line: line.item.line,
      sku: line.item.sku,
      before: earlier,
      after: figures(line),
    })
  }

  for number, line in unmatched {
    changes.push(LineChange {
      line: number,
      sku: line.item.sku,
      before: figures(line),
      after: none,
    })
  }

  changes.sort_by(change => change.line)
  changes
}

pub fn transaction(
  kind: Kind,
  at: Moment,
  by: Str,
  before: Receipt,
  after: Receipt,
) -> Transaction {
  claim result.due - result.refund == after.paid() - before.paid()
  claim result.refund <= before.paid() and (result.due == 0 or result.refund == 0)

  Transaction {
    kind,
    at,
    by,
    due: max(after.paid() - before.paid(), 0),
    refund: max(before.paid() - after.paid(), 0),
    allowance_used_before: before.used,
    allowance_used_after: after.used,
    changes: line_changes(before.kept, after.kept),
  }
}
