// Which lines share a waiver. Repricing settles each such pool on its own.
part of repricing

// Only an offer gets a new waiver. The other case is for old receipts, and is explained below.
type Pool = in_offer(Offer) | old_waiver(OldWaiver)

fn Pool.has(self, item: Item) -> Bool {
  match self {
    :in_offer(offer) => item.offer == offer
    :old_waiver(waiver) => waiver.has(item)
  }
}

fn Pool.cost(self, lines: [Line]) -> Int {
  lines.sum(line => if @has(line.item) { line.paid() } else { 0 })
}

// The pool of an item that has something waived.
fn pool_of(item: Item) -> Pool {
  if item.offer is some(offer) { return :in_offer(offer) }
  :old_waiver(OldWaiver { line: item.line, swapped_for: none })
}

// Finds lines that may need something waived, or need what's waived shared out again.
fn unsettled_pool(had: [Line], numbers: [Int], added: [Item]) -> Pool? {
  proved require are_new(added, had)
  claim if result is some(pool) { is_unsettled(pool, had, numbers) }

  for line in had {
    is_returned = numbers.has(line.item.line)
    if line.item.offer is some(offer) {
      if is_returned or (line.waived > 0 and added.any(item => item.offer == offer)) {
        return :in_offer(offer)
      }
    } else if is_returned and swapped_old_waiver(line, added) is some(waiver) {
      return :old_waiver(waiver)
    }
  }

  none
}

// An earlier version shared a waiver among all of a receipt's lines, so a receipt that it saved may
// have one on a line in no offer. That line is a pool by itself, or with the line of the item that
// it's swapped for, so that another size is still free.
data OldWaiver { line: Int, swapped_for: Int? }

fn OldWaiver.has(self, item: Item) -> Bool {
  item.offer is none and (item.line == @line or item.line == @swapped_for)
}

// `returned` is in no offer. Returns none unless it has a waiver that a new item takes over.
fn swapped_old_waiver(returned: Line, added: [Item]) -> OldWaiver? {
  if returned.waived == 0 { return none }
  new = try added.first_where(item => item.has_same_terms(returned.item))
  OldWaiver { line: returned.item.line, swapped_for: new.line }
}
