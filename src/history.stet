// The record of each change to a receipt, with its effect on every line.
import json { Json }
import ./allowance { Amounts, Cents }
import ./basket
import ./pricing { Line }
import ./receipt { Receipt }

// `discount` is the sum of the kinds before it, and `paid` is the price less that.
pub data Figures is Json {
  price: Int,
  sale_discount: Int,
  offer_discount: Int,
  staff_discount: Int,
  waived: Int,
  discount: Int,
  paid: Int,
}

pub fn figures(line: Line) -> Figures {
  Figures {
    price: line.item.price,
    sale_discount: line.sale_discount,
    offer_discount: line.offer_discount,
    staff_discount: line.staff_discount,
    waived: line.waived,
    discount: line.discount(),
    paid: line.paid(),
  }
}

// A line that was bought has no `before`, and one that was returned has no `after`.
pub data LineChange is Json { line: Int, sku: Text, before: Figures?, after: Figures? }

pub type Kind = sale | returned | exchange
pub Kind is Json { returned as "return" }

// `due` is what the register collects, and `refund` is what it pays out. `by` is its account's
// name. `allowance_expired` is what it gave back to closed seasons and couldn't be carried on. All
// of this is for the worker to see, so it's sent as it's stored.
pub data Transaction is Json {
  kind: Kind,
  at: Moment,
  by: Text,
  due: Cents,
  refund: Cents,
  allowance_used_before: Amounts,
  allowance_used_after: Amounts,
  allowance_expired: Amounts = Amounts {},
  changes: List<LineChange>,
}

spec fn figures_of(lines: [Line], number: Int) -> Figures? {
  lines.first_where(line => line.item.line == number).map(figures)
}

// Each entry is for a line that changed, and shows it as it really was and is.
spec fn are_accurate(changes: [LineChange], before: [Line], after: [Line]) -> Bool {
  every change in changes {
    change.before == figures_of(before, change.line)
      and change.after == figures_of(after, change.line)
      and change.before != change.after
  }
}

// Each line that changed has one entry.
spec fn are_complete(changes: [LineChange], before: [Line], after: [Line]) -> Bool {
  every number: Int {
    changes.count(change => change.line == number)
      == if figures_of(before, number) == figures_of(after, number) { 0 } else { 1 }
  }
}

proof fn looks_up(lines: [Line]) {
  require lines.all_distinct(line => line.item.line)
  claim every line in lines { figures_of(lines, line.item.line) == figures(line) }
  claim every number: Int {
    (figures_of(lines, number) is none) == lines.all(line => line.item.line != number)
  }
}

// Lines that stayed as they were are left out.
fn line_changes(before: [Line], after: [Line]) -> List<LineChange> {
  proved require before.all_distinct(line => line.item.line)
    and after.all_distinct(line => line.item.line)
  claim are_accurate(result, before, after)
  claim are_complete(result, before, after)

  proof looks_up(before)
  proof looks_up(after)
  var changes = List<LineChange>(), unmatched = Map.of(before, line => (line.item.line, line))
  prove every number: Int {
    unmatched.get(number).map(figures) == figures_of(before, number)
  }

  for at, line in after {
    invariant every number: Int {
      unmatched.get(number).map(figures)
        == if after[..at].any(done => done.item.line == number) {
          none
        } else {
          figures_of(before, number)
        }
    }

    invariant every number, earlier in unmatched { earlier.item.line == number }
    invariant are_accurate(changes, before, after)
    invariant every number: Int {
      changes.count(change => change.line == number)
        == if after[..at].any(done => done.item.line == number)
            and figures_of(before, number) != figures_of(after, number) {
              1
            } else {
              0
            }
    }

    earlier = unmatched.swap_remove(line.item.line).map(figures)
    if earlier == figures(line) { continue }
    changes.push(LineChange {
      line: line.item.line,
      sku: line.item.sku,
      before: earlier,
      after: figures(line),
    })
  }

  for number, line in unmatched {
    invariant are_accurate(changes, before, after)
    invariant every other: Int {
      changes.count(change => change.line == other)
        == if figures_of(before, other) == figures_of(after, other) or _rest.has(other) {
          0
        } else {
          1
        }
    }

    changes.push(LineChange {
      line: number,
      sku: line.item.sku,
      before: figures(line),
      after: none,
    })
  }

  changes.sort_by(change => change.line)
  changes
}

pub fn transaction(
  kind: Kind,
  at: Moment,
  by: Str,
  before: Receipt,
  after: Receipt,
  allowance_expired: Amounts,
) -> Transaction {
  claim result.due - result.refund == after.paid() - before.paid()
  claim result.refund <= before.paid() and (result.due == 0 or result.refund == 0)
  claim result.allowance_used_before == before.used and result.allowance_used_after == after.used
  claim result.allowance_expired == allowance_expired
  claim are_accurate(result.changes, before.kept, after.kept)
  claim are_complete(result.changes, before.kept, after.kept)

  Transaction {
    kind,
    at,
    by,
    due: max(after.paid() - before.paid(), 0),
    refund: max(before.paid() - after.paid(), 0),
    allowance_used_before: before.used,
    allowance_used_after: after.used,
    allowance_expired,
    changes: line_changes(before.kept, after.kept),
  }
}
