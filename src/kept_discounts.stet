// How the staff discounts that a receipt has already given can stay where they are.
part of repricing

// Each staff discount, by the number of their line.
pub type Discounts = Map<Int, Price>

pub fn staff_discounts(lines: [Line]) -> Discounts {
  discounted = lines.filter(line => line.staff_discount > 0)
  Map.of(discounted, line => (line.item.line, line.staff_discount))
}

// A new item that replaces a returned one on the same terms, as another size does, takes over its
// staff discount. Returns the discounts, and the new items that replace nothing.
fn pass_on(had: [Line], numbers: [Int], added: [Item]) -> (Discounts, List<Item>) {
  claim if added.is_empty() { identical(result.0, staff_discounts(had)) }

  var discounts = staff_discounts(had), extras = List<Item>()
  var returned = had.filter(line => numbers.has(line.item.line))
  for item in added {
    match returned.find_where(line => line.item.has_same_terms(item)) {
      some(at) => {
        replaced = returned.remove(at)
        if replaced.staff_discount > 0 { discounts[item.line] = replaced.staff_discount }
      }
      none => extras.push(item)
    }
  }

  (discounts, extras)
}

// Gives each item the staff discount that it already has, and no more.
fn unchanged_lines(items: [Item], discounts: Discounts, budget: Budget) -> List<Line> {
  claim items_of(result) == items
  claim budget.allows(result) and pricing.waives_nothing(result)
  claim result.sum(line => line.paid()) >= items.sum(item => unchanged_price(item, discounts))
  claim if pricing.is_enough(budget, items) {
    result.sum(line => line.paid()) == items.sum(item => unchanged_price(item, discounts))
  }

  var lines = List<Line>(), left = budget
  for at, item in items {
    invariant items_of(lines) == items[..at]
    invariant left.is_left_of(budget, lines) and pricing.waives_nothing(lines)
    invariant lines.sum(line => line.paid())
      >= items[..at].sum(done => unchanged_price(done, discounts))
    invariant if pricing.is_enough(budget, items) {
      pricing.is_enough(left, items[at..])
        and lines.sum(line => line.paid())
          == items[..at].sum(done => unchanged_price(done, discounts))
    }

    prove items[at..] == [item] + items[at + 1..]
    proof pricing.enough_for_one(left, item, items[at + 1..])
    had = discounts.get(item.line) else 0
    available = left.available(item).at_most(Amounts { general: had, workwear: had })
    line = pricing.staff_line(item, available)
    spec before = left
    left = left.minus([line])
    proof budgets.spends_in_turn(budget, before, left, lines, [line])
    proof pricing.enough_for_rest(before, left, [line], [item], items[at + 1..])
    lines.push(line)
  }

  lines
}

// Leaves the `discounts` where they are, and prices the other items as a basket of their own.
fn price_around(items: [Item], discounts: Discounts, budget: Budget) -> List<Line> {
  spec best = discounted_price(items, discounts)
    + pricing.best_price(basket.groups(items.filter(item => not discounts.has(item.line))))

  claim budget.allows(result) and pricing.waives_nothing(result)
  claim is_permutation(items_of(result), items)
  claim result.sum(line => line.paid()) >= best
  claim if pricing.is_enough(budget, items) { result.sum(line => line.paid()) == best }
  claim if basket.in_line_order(items) { items_of(result) == items }

  discounted = items.filter(item => discounts.has(item.line))
  others = items.filter(item => not discounts.has(item.line))
  prove best == discounted_price(items, discounts) + pricing.best_price(basket.groups(others))

  // The two parts need just as much allowance as the whole does.
  proof permutation_partition(
    items,
    item => discounts.has(item.line),
    item => not discounts.has(item.line),
  )

  proof pricing.enough_in_any_order(budget, items, discounted + others)
  proof pricing.enough_for_first(budget, discounted, others)

  prove discounted_price(items, discounts)
    == discounted.sum(item => unchanged_price(item, discounts))
  unchanged = unchanged_lines(discounted, discounts, budget)
  left = budget.minus(unchanged)
  proof pricing.enough_for_rest(budget, left, unchanged, discounted, others)
  prove if pricing.is_enough(budget, items) {
    pricing.is_enough(budget, discounted) and pricing.is_enough(left, others)
  }

  repriced = pricing.price(others, left)

  // Each part costs at least its share of `best`, and exactly that if there's enough allowance.
  spec priced = unchanged.sum(line => line.paid()) + repriced.sum(line => line.paid())
  prove priced >= best
  prove if pricing.is_enough(budget, items) {
    unchanged.sum(line => line.paid()) == discounted_price(items, discounts)
  }

  prove if pricing.is_enough(budget, items) {
    repriced.sum(line => line.paid()) == pricing.best_price(basket.groups(others))
  }

  prove if pricing.is_enough(budget, items) { priced == best }

  // Between them they have each item once, so sorting puts the items back as they were given.
  prove items_of(unchanged + repriced) == discounted + items_of(repriced)
  proof budgets.allows_in_turn(budget, left, unchanged, repriced)
  var lines = unchanged + repriced
  prove is_permutation(items_of(lines), items)
  pricing.sort_lines(edit lines, proof_only(items))
  lines
}
