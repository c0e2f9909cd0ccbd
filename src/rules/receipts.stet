// How a receipt may change, and the history that records it.
part of state

inline fn is_recorded(before: State, after: State) -> Bool {
  after.purchases.all_changes(before.purchases, (id, _, _) => {
    after.transactions.count_under(id) > before.transactions.count_under(id)
  })
}

inline fn history_is_fixed(before: State, after: State) -> Bool {
  after.transactions.all_old_rows(before.transactions, _ => false)
}

inline fn is_no_dearer(before: State, after: State) -> Bool {
  after.purchases.all_changes(before.purchases, (_, _, now) => {
    purchase = now else return true
    purchase.receipt.paid() <= basket.ordinary_price(purchase.receipt.kept_items())
  })
}

inline fn loses_nothing(before: State, after: State) -> Bool {
  after.purchases.all_changes(before.purchases, (_, was, now) => {
    earlier = was else return true
    now is some(later)
      and later.worker == earlier.worker
      and keeps_items(earlier.receipt, later.receipt)
  })
}

// Each item is still on the receipt, on the same terms, and the list of returns only grows.
fn keeps_items(earlier: Receipt, later: Receipt) -> Bool {
  kept = later.kept_items()
  earlier.kept.all(line => kept.has(line.item) or later.returned.has(line.item))
    and later.returned.first_items(earlier.returned.size) == earlier.returned
}

inline fn returns_are_limited(before: State, after: State) -> Bool {
  after.purchases.all_changes(before.purchases, (_, was, now) => {
    (earlier, later) = (was?.receipt else return true, now?.receipt else return true)
    later.line_count() > earlier.line_count()
      or (later.paid() <= earlier.paid()
        and later.latest_limit_amounts == earlier.latest_limit_amounts)
  })
}

inline fn limits_stay(before: State, after: State) -> Bool {
  after.purchases.all_changes(before.purchases, (_, was, now) => {
    (earlier, later) = (was?.receipt else return true, now?.receipt else return true)
    if later.line_count() == earlier.line_count() {
      return later.earlier_limits == earlier.earlier_limits
    }

    later.earlier_limits == earlier.earlier_limits + [earlier.latest_limit()]
  })
}

inline fn leavers_draw_nothing(before: State, after: State, tx: Tx) -> Bool {
  after.purchases.all_changes(before.purchases, (_, was, now) => {
    purchase = now else return true
    tx.members.get(purchase.worker)?.disabled != true
      or (was?.receipt.used else Amounts {}).covers(purchase.receipt.used)
  })
}

// Lines that were there before keep the rates that they were sold with, so only new ones count. A
// line with no rate can't have a staff discount, then or after any return or exchange.
inline fn keeps_exclusions(before: State, after: State) -> Bool {
  if after.purchases.all_changes(before.purchases, (_, _, _) => false) { return true }
  rates = before.latest_policy()?.rates() else return true
  after.purchases.all_changes(before.purchases, (_, was, now) => {
    (purchase, lines_before) = (now else return true, was?.receipt.line_count() else 0)
    new_lines_respect(purchase.receipt, lines_before, rates)
  })
}

fn new_lines_respect(receipt: Receipt, lines_before: Int, rates: Rates) -> Bool {
  claim if receipt.kept.size + receipt.returned.size <= lines_before { result }
  claim result
    == every line in receipt.kept { line.item.line <= lines_before or line.item.respects(rates) }

  for line in receipt.kept {
    if line.item.line > lines_before and not line.item.respects(rates) { return false }
  }

  true
}
