// Compares sales, returns and exchanges with a slow model of the rules in README.md and NOTES.md.
// The model calls none of the pricing code, and works out every line and every entry of the
// history.
import ./allowance { Allowance, Amounts }
import ./basket { CheapestOff, Item, Offer }
import ./history { Figures, LineChange }
import ./policy { Pot }
import ./products { FloorLevel, item_of, PriceTag, Product }
import ./receipt { Receipt }
import ./samples { numbered }
import ./values { Label, Percent, Price }

// There are few kinds of product, so that bundles, ties and swaps for the same terms are common.
table Tag | price: Int | sale_price: Int {
  free    | 0          | 0
  cheap   | 105        | 105
  plain   | 999        | 999
  reduced | 999        | 750
  cleared | 2000       | 601
  dear    | 2500       | 2500
}

Tag is PriceTag {
  fn terms(self) -> (Label, Price, Price) { (@name, @price, @sale_price) }
}

// Two of these have the same code.
table Promotion     | offer: Offer? {
  no_offer          | none
  three_for_two     | samples.three_for_two()
  two_for_ten       | samples.two_for(1000)
  second_half_price | Offer { ..samples.three_for_two(), deal: half_price_deal }
}

const half_price_deal: basket.Deal = :cheapest_off(CheapestOff { quantity: 2, percent: 50 })

// A floor, as a percentage of the price. A low one only limits the discount on workwear.
table Floor   | percent: Int {
  no_floor    | 0
  low         | 60
  high        | 80
  whole_price | 100
}

Floor is FloorLevel {
  fn percent_of_price(self) -> Percent { @percent }
}

type Products = List<Product<Tag, Promotion, Floor>> where 1 <= it.size <= 12

fn to_items(products: Products, first: Int) -> List<Item> {
  numbered(products.map(product => item_of(product, product.promotion.offer)), first)
}

// The general allowance and the one for workwear.
type Pots = [Int; 2]

fn pots(amounts: Amounts) -> Pots { [amounts.general, amounts.workwear] }

fn percent(price: Int, rate: Int) -> Int {
  price.mul_div(rate, 100, :half_up) else panic("it fits")
}

fn usual_discount(item: Item) -> Int { percent(item.price, item.staff_rate?.percent else 0) }

// How far below its floor the usual discount would take the item.
fn overshoot(item: Item) -> Int {
  max(item.floor_price - (item.price - usual_discount(item)), 0)
}

fn sort_of(item: Item) -> Int {
  [none, some(Pot.general), some(Pot.workwear)].find(item.staff_rate?.pot) else panic("it's there")
}

// Returns each group with its public price.
fn model_groups(items: [Item]) -> List<(List<Item>, Int)> {
  var waiting = items.sorted_by(item => {
    rate = item.staff_rate?.percent else -1
    after_floor = usual_discount(item) - overshoot(item)
    (-item.sale_price, -item.price, after_floor, rate, sort_of(item), -overshoot(item), item.line)
  })

  var found = List<(List<Item>, Int)>()
  while waiting.first() is some(first) {
    alike = waiting.filter(item => item.offer == first.offer)
    group = match first.offer?.deal {
      some(:fixed_price(deal)) if alike.size >= deal.quantity => {
        bundle = copy alike[..deal.quantity]
        (bundle, min(bundle.sum(item => Int(item.sale_price)), deal.price))
      }
      some(:cheapest_off(deal)) if alike.size >= deal.quantity => {
        bundle = copy alike[..deal.quantity]
        saving = percent(bundle[deal.quantity - 1].sale_price, deal.percent)
        (bundle, bundle.sum(item => Int(item.sale_price)) - saving)
      }
      else => (copy alike[..1], Int(first.sale_price))
    }

    waiting.retain(item => not group.0.has(item))
    if group.1 < group.0.sum(item => Int(item.sale_price)) {
      found.push(group)
    } else {
      for item in group.0 { found.push(([item], Int(item.sale_price))) }
    }
  }

  found
}

fn model_ordinary(items: [Item]) -> Int { model_groups(items).sum(group => group.1) }

fn turn(items: [Item], public_price: Int) -> (Int, Int, Int, List<[Int; 3]>, List<Int>, Int) {
  full = items.sum(item => Int(item.price))
  terms = items.map(item => [-item.sale_price, -item.price, sort_of(item)])
  share = 10_000 * (full - public_price) / max(full, 1)
  (share, -full, full - public_price, terms, items.map(overshoot), items[0].line)
}

// Shares an amount in proportion to the weights. The cents that rounding down leaves over go one at
// a time to whichever share is furthest below its exact value, or to the first of those that tie.
fn model_shares(amount: Int, weights: [Int]) -> List<Int> {
  whole = max(weights.sum(), 1)
  var shares = weights.map(weight => amount * weight / whole)
  while shares.sum() < amount {
    excess = List.filled_by(weights.size, at => shares[at] * whole - amount * weights[at])
    shares[excess.find(excess.min() else panic("there are weights")) else panic("it's there")] += 1
  }

  shares
}

data ModelLine { item: Item, sale: Int = 0, offer: Int = 0, staff: Int = 0, waived: Int = 0 }

fn ModelLine.paid(self) -> Int { @item.price - @sale - @offer - @staff - @waived }

fn ModelLine.figures(self) -> Figures {
  Figures {
    price: @item.price,
    sale_discount: @sale,
    offer_discount: @offer,
    staff_discount: @staff,
    waived: @waived,
    discount: @item.price - @paid(),
    paid: @paid(),
  }
}

fn total(lines: [ModelLine]) -> Int { lines.sum(line => line.paid()) }

fn pot_of(item: Item) -> Int {
  if item.staff_rate?.pot == :workwear { 1 } else { 0 }
}

fn used_by(lines: [ModelLine]) -> Pots {
  var used: Pots = [0, 0]
  for line in lines { used[pot_of(line.item)] += line.staff }
  used
}

// `had` is what the worker had on each visit that added lines, and `visits` says which of those
// each line is from. `spent` is the lines that have been priced already.
data ModelBudget { total: Pots, had: List<Pots>, visits: List<Int>, spent: List<ModelLine> = [] }

fn ModelBudget.left_for(self, item: Item, lines: [ModelLine]) -> Int {
  (pot, visit, spent) = (pot_of(item), @visits[item.line - 1], @spent + lines)
  together = spent.filter(line => @visits[line.item.line - 1] == visit)
  min(@total[pot] - used_by(spent)[pot], @had[visit][pot] - used_by(together)[pot])
}

fn model_price(items: [Item], budget: ModelBudget) -> List<ModelLine> {
  var lines = List<ModelLine>()
  for (group, public_price) in model_groups(items).sorted_by(group => turn(group.0, group.1)) {
    var as_staff = List<ModelLine>()
    for item in group.sorted_by(item => turn([item], item.sale_price)) {
      left = budget.left_for(item, lines + as_staff)
      staff = min(min(usual_discount(item), item.price - item.floor_price), left)
      sale = item.price - item.sale_price
      as_staff.push(if staff > sale { ModelLine { item, staff } } else { ModelLine { item, sale } })
    }

    if total(as_staff) < public_price {
      lines.append(as_staff)
      continue
    }

    costs = group.map(item => Int(item.sale_price))
    for at, offer in model_shares(costs.sum() - public_price, costs) {
      lines.push(ModelLine { item: group[at], sale: group[at].price - costs[at], offer })
    }
  }

  lines.sorted_by(line => line.item.line)
}

// The cheaper of the two. On a tie it's the second, unless that uses more of either allowance.
fn model_choice(first: [ModelLine], second: [ModelLine]) -> List<ModelLine> {
  uses_more = [0, 1].any(pot => used_by(second)[pot] > used_by(first)[pot])
  stays = total(first) < total(second) or (total(first) == total(second) and uses_more)
  (if stays { first } else { second }).sorted_by(line => line.item.line)
}

fn items_in(lines: [ModelLine]) -> List<Item> { lines.map(line => line.item) }

fn with_offer(lines: [ModelLine], offer: Offer?) -> List<ModelLine> {
  lines.filter(line => line.item.offer == offer)
}

// The cheaper of a new basket, and one in which the `discounted` lines stay as they are.
fn model_reprice(items: [Item], discounted: [ModelLine], budget: ModelBudget) -> List<ModelLine> {
  staying = discounted.filter(line => items.has(line.item))
  others = items.filter(item => staying.all(line => line.item != item))
  left = ModelBudget { ..budget, spent: budget.spent + staying }
  model_choice(staying + model_price(others, left), model_price(items, budget))
}

// Gives out the allowance, first to the lines outside any offer that has a waiver, and then to each
// of those offers.
fn model_improve(
  settled: [ModelLine],
  discounted: [ModelLine],
  budget: ModelBudget,
) -> List<ModelLine> {
  var broken = List<Offer?>()
  for _, line in reverse settled {
    if line.waived > 0 and not broken.has(line.item.offer) { broken.insert(0, line.item.offer) }
  }

  var parts: List<List<ModelLine>> = [settled.filter(line => not broken.has(line.item.offer))]
  parts.append(broken.map(offer => with_offer(settled, offer)))
  for at in 0..parts.size {
    spent = (parts[..at] + parts[at + 1..]).flat_map(part => part)
    repriced = model_reprice(items_in(parts[at]), discounted, ModelBudget { ..budget, spent })
    parts[at] = model_choice(parts[at], repriced)
  }

  apart = parts.flat_map(part => part).sorted_by(line => line.item.line)
  together = model_reprice(items_in(settled), discounted, budget)
  raises_one =
    broken.any(offer => total(with_offer(together, offer)) > total(with_offer(settled, offer)))
  if raises_one { apart } else { model_choice(apart, together) }
}

data ModelReceipt {
  lines: List<ModelLine> = [],
  returned: List<Item> = [],
  charged: Int = 0,
  refunded: Int = 0,
  had: List<Pots> = [],
  visits: List<Int> = [],
}

fn ModelReceipt.items(self) -> List<Item> { items_in(@lines) }

fn ModelReceipt.figures_of(self, number: Int) -> Figures? {
  @lines.first_where(line => line.item.line == number)?.figures()
}

// A sale returns nothing, and a return adds nothing.
fn ModelReceipt.change(edit self, numbers: [Int], added: [Item], edit left: Pots, has_left: Bool) {
  (paid, held) = (total(@lines), used_by(@lines))
  free: Pots = [left[0] + held[0], left[1] + held[1]]
  @visits.grow_by(added.size, @had.size)
  if not added.is_empty() { @had.push(free) }
  latest = @had[@had.size - 1]
  budget = ModelBudget {
    total: if has_left { held } else { [min(free[0], latest[0]), min(free[1], latest[1])] },
    had: @had,
    visits: @visits,
  }

  // A line stays if it's kept, or if a new item on the same terms takes its place.
  var extras = copy added, staying = @lines.filter(line => not numbers.has(line.item.line))
  for gone in @lines.filter(line => numbers.has(line.item.line)) {
    @returned.push(gone.item)
    if extras.find_where(item => Item { ..item, line: gone.item.line } == gone.item) is some(at) {
      staying.push(ModelLine { ..gone, item: extras.remove(at) })
    }
  }

  items = @items().filter(item => not numbers.has(item.line)) + added
  discounted = staying.filter(line => line.staff > 0).map(line => ModelLine { ..line, waived: 0 })

  // Each offer is settled on its own, with the allowance that its lines held.
  var settled = List<ModelLine>()
  for offer in Set.of(items.map(item => item.offer)) {
    (own, new) = (with_offer(@lines, offer), added.filter(item => item.offer == offer))
    has_lost = offer is not none and own.any(line => numbers.has(line.item.line))
    if not has_lost and (new.is_empty() or own.all(line => line.waived == 0)) {
      settled.append(own.filter(line => not numbers.has(line.item.line)))
      settled.append(model_price(new, ModelBudget { ..budget, total: [0, 0] }))
      continue
    }

    var own_budget = ModelBudget { ..budget, total: used_by(own) }
    for visit in 0..@had.size - 1 {
      own_budget.had[visit] = used_by(own.filter(line => @visits[line.item.line - 1] == visit))
    }

    var lines = model_reprice(items.filter(item => item.offer == offer), discounted, own_budget)
    most = total(own)
      + min(model_ordinary(new), model_ordinary(extras.filter(item => item.offer == offer)))
    for at, waived in model_shares(max(total(lines) - most, 0), lines.map(line => line.paid())) {
      lines[at].waived = waived
    }

    settled.append(lines)
  }

  offers_left =
    @lines.filter(line => not numbers.has(line.item.line)).filter_map(line => line.item.offer)
  gone_for_good = @lines.filter(
    line => numbers.has(line.item.line) and offers_left.all(offer => offer != line.item.offer)
  )
  @lines = model_reprice(items, discounted, budget)
  if settled.any(line => line.waived > 0)
      or total(@lines) >= paid - total(gone_for_good) + model_ordinary(added) {
    @lines = model_improve(settled.sorted_by(line => line.item.line), discounted, budget)
  }

  @charged += max(total(@lines) - paid, 0)
  @refunded += max(paid - total(@lines), 0)
  left = [free[0] - used_by(@lines)[0], free[1] - used_by(@lines)[1]]
}

// What the history should list for a change from `before` to this.
fn ModelReceipt.changes_from(self, before: ModelReceipt) -> List<LineChange> {
  every_item = (@items() + @returned).sorted_by(item => item.line)
  changes = every_item.map(item => LineChange {
    line: item.line,
    sku: item.sku,
    before: before.figures_of(item.line),
    after: @figures_of(item.line),
  })

  changes.filter(change => change.before != change.after)
}

type Earnings = Int where 0 <= it <= 1500

// The bits of `lines` choose among a receipt's lines. A worker who leaves is back for the next
// step.
type Step =
  | shift(general: Earnings, workwear: Earnings)
  | buy(Products)
  | give_back(receipt: u8, lines: u16)
  | swap(receipt: u8, lines: u16, products: Products)
  | leave_and_give_back(receipt: u8, lines: u16)

type Steps = List<Step> where it.size <= 20

data World {
  allowance: Allowance = Allowance.empty(),
  receipts: List<Receipt> = [],
  left: Pots = [0, 0],
  models: List<ModelReceipt> = [],
}

fn World.take_step(edit self, step: Step) {
  match step {
    :shift(general, workwear) => {
      @allowance = @allowance.with_shift(Amounts { general, workwear })
      @left = [@left[0] + general, @left[1] + workwear]
    }
    :buy(products) => {
      var model = ModelReceipt {}
      sold = receipt.sell(to_items(products, 1), edit @allowance)
      model.change([], to_items(products, 1), edit @left, has_left: false)
      check_history(Receipt.empty(), sold, ModelReceipt {}, model)
      @receipts.push(sold)
      @models.push(model)
    }
    :give_back(which, bits) => @revise(which % @receipts.size, bits, none)
    :swap(which, bits, products) => @revise(which % @receipts.size, bits, products)
    :leave_and_give_back(which, bits) => @revise(which % @receipts.size, bits, none, has_left: true)
  }
}

fn World.revise(edit self, at: Int, bits: u16, products: Products?, has_left: Bool = false) {
  (before, model_before) = (copy @receipts[at], copy @models[at])
  numbers = before.kept.map(line => line.item.line).filter(line => ((bits >> (line % 16)) & 1) == 1)
  if products is some(taken) {
    added = to_items(taken, before.line_count() + 1)
    @receipts[at].exchange(numbers, added, edit @allowance)
    @models[at].change(numbers, added, edit @left, has_left)
  } else {
    @receipts[at].take_back(numbers, edit @allowance, has_left)
    @models[at].change(numbers, [], edit @left, has_left)
  }

  check_history(before, @receipts[at], model_before, @models[at])
}

fn check_history(before: Receipt, after: Receipt, model_before: ModelReceipt, model: ModelReceipt) {
  made = history.transaction(:exchange, Moment.epoch(), "till", before, after, Amounts {})
  expect made.changes == model.changes_from(model_before)
  expect made.due == model.charged - model_before.charged
  expect made.refund == model.refunded - model_before.refunded
  expect pots(made.allowance_used_before) == used_by(model_before.lines)
  expect pots(made.allowance_used_after) == used_by(model.lines)

  // The changes in the history explain all of the money.
  expect made.changes.sum(change => (change.after?.paid else 0) - (change.before?.paid else 0))
    == made.due - made.refund
}

test "receipts agree with the model, and returning everything undoes them" (
  first: Products,
  earned: (Earnings, Earnings),
  steps: Steps,
) {
  var world = World {}
  opening: List<Step> = [:shift(earned.0, earned.1), :buy(first)]
  for step in opening + steps {
    world.take_step(step)
    expect pots(world.allowance.remaining()) == world.left
    for at, real in world.receipts {
      model = world.models[at]
      expect real.kept_items() == model.items() and real.returned == model.returned
      expect real.kept.map(history.figures) == model.lines.map(line => line.figures())
      expect real.charged == model.charged and real.refunded == model.refunded
      expect real.paid() == total(model.lines) and pots(real.used) == used_by(model.lines)
      expect basket.ordinary_price(model.items()) == model_ordinary(model.items())
      expect real.paid() <= model_ordinary(model.items())
    }
  }

  for at in 0..world.receipts.size { world.revise(at, 0xffff, none) }
  expect world.allowance.used == Amounts {}
  expect world.receipts.all(real => real.refunded == real.charged)
}

// The rest of this file adds seasons. It keeps each season's own figures, as the rules are worded,
// where the program keeps running totals.
data ModelSeason { earned: Pots = [0, 0], carry_over: Pots? = none }
data ModelShift { season: Int, earned: Amounts }

// `draws` has, for each receipt, what it has drawn on each season.
data Books {
  seasons: List<ModelSeason> = [ModelSeason {}],
  shifts: List<ModelShift> = [],
  draws: List<List<Pots>> = [],
}

// Each season's carried in, earned, used, expired and left. One that's overdrawn has a negative
// `left`.
fn Books.rows(self, pot: Int) -> List<[Int; 5]> {
  var rows = List<[Int; 5]>(), carried_in = 0
  for at, season in @seasons {
    used = @draws.sum(drawn => if at < drawn.size { drawn[at][pot] } else { 0 })
    unused = carried_in + season.earned[pot] - used
    left = if season.carry_over is some(most) { min(unused, most[pot]) } else { unused }
    rows.push([carried_in, season.earned[pot], used, unused - left, left])
    carried_in = left
  }

  rows
}

fn Books.left(self) -> Pots {
  [@rows(0)[@seasons.size - 1][4], @rows(1)[@seasons.size - 1][4]]
}

fn Books.earn(edit self, shift: ModelShift, sign: Int) {
  for pot in 0..2 {
    @seasons[shift.season].earned[pot] += sign * pots(shift.earned)[pot]
  }
}

// A rise counts in the open season, and a fall goes back to the latest seasons first.
fn Books.set_use(edit self, receipt: Int, used: Pots) {
  @draws.grow_to(receipt + 1, [])
  open = @seasons.size - 1
  edit drawn = @draws[receipt]
  drawn.grow_to(open + 1, [0, 0])
  for pot in 0..2 {
    var change = used[pot] - drawn.sum(amounts => amounts[pot])
    for at in reverse 0..=open {
      moved = max(change, -drawn[at][pot])
      drawn[at][pot] += moved
      change -= moved
    }
  }
}

fn rows_of(allowance: Allowance, pot: Int) -> List<[Int; 5]> {
  List.filled_by(allowance.open_season(), at => {
    row = allowance.row(at + 1)
    all = [row.carried_in, row.earned, row.used, row.expired, row.left].map(it => pots(it)[pot])
    [all[0], all[1], all[2], all[3], all[4]]
  })
}

// A worker who has left at a close is back for the next step.
type Event =
  | step(Step)
  | shift_and_step(general: Earnings, workwear: Earnings, step: Step)
  | close(general: Earnings, workwear: Earnings)
  | leave_and_close
  | withdraw(shift: u8)

type Events = List<Event> where it.size <= 24

fn World.take_step_with(edit self, step: Step, edit books: Books) {
  @take_step(step)
  if step is :shift(general, workwear) {
    shift = ModelShift { season: books.seasons.size - 1, earned: Amounts { general, workwear } }
    books.earn(shift, 1)
    books.shifts.push(shift)
  }

  for at, model in @models { books.set_use(at, used_by(model.lines)) }
}

fn World.close(edit self, carry_over: Amounts, edit books: Books) {
  @allowance.close(carry_over)
  books.seasons[books.seasons.size - 1].carry_over = pots(carry_over)
  books.seasons.push(ModelSeason {})
}

fn World.withdraw(edit self, which: u8, edit books: Books) {
  if books.shifts.is_empty() { return }
  var without = copy books
  shift = without.shifts.remove(which % books.shifts.size)
  without.earn(shift, -1)
  made = @allowance.without_shift(shift.season + 1, shift.earned)
  expect (made is none) == [0, 1].any(pot => without.rows(pot).any(row => row[4] < 0))
  @allowance = made else return
  books = without
}

fn World.meet(edit self, event: Event, edit books: Books) {
  match event {
    :step(step) => @take_step_with(step, edit books)
    :shift_and_step(general, workwear, step) => {
      @take_step_with(:shift(general, workwear), edit books)
      @take_step_with(step, edit books)
    }
    :close(general, workwear) => @close(Amounts { general, workwear }, edit books)
    :leave_and_close => @close(Amounts {}, edit books)
    :withdraw(which) => @withdraw(which, edit books)
  }

  @left = books.left()
  expect pots(@allowance.remaining()) == @left
  for pot in 0..2 {
    expect rows_of(@allowance, pot) == books.rows(pot)
    expect books.rows(pot).all(row => row.all(amount => amount >= 0))
  }

  for at, real in @receipts {
    expect real.kept.map(history.figures) == @models[at].lines.map(line => line.figures())
  }
}

test "seasons agree with the model, and returning a receipt leaves no trace in them" (
  first: Products,
  earned: (Earnings, Earnings),
  events: Events,
) {
  var world = World {}, books = Books {}
  opening: List<Event> = [:shift_and_step(earned.0, earned.1, :buy(first))]
  for event in opening + events { world.meet(event, edit books) }

  for at in 0..world.receipts.size {
    var untouched = copy books
    untouched.draws[at] = []
    world.meet(:step(:give_back(u8(at), 0xffff)), edit books)
    expect world.receipts[at].refunded == world.receipts[at].charged
    for pot in 0..2 { expect rows_of(world.allowance, pot) == untouched.rows(pot) }
  }
}
