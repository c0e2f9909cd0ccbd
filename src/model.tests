// Compares sales, returns and exchanges with a slow model of the rules in README.md and NOTES.md.
// The model calls none of the pricing code.
import ./allowance { Allowance, Amounts }
import ./basket { CheapestOff, FixedPrice, Item, Offer }
import ./history
import ./policy { StaffRate }
import ./receipt { Receipt }
import ./samples { numbered }

// There are few kinds of product, so that bundles, ties and swaps for the same terms are common.
table Tag | price: Int | sale_price: Int {
  free    | 0          | 0
  cheap   | 105        | 105
  plain   | 999        | 999
  reduced | 999        | 750
  cleared | 2000       | 601
  dear    | 2500       | 2500
}

type Promotion = no_offer | three_for_two | two_for_ten | second_half_price
type Sort = general | workwear | excluded
data Product { tag: Tag, promotion: Promotion, sort: Sort }
type Products = List<Product> where 1 <= it.size <= 12

fn to_items(products: Products, first: Int) -> List<Item> {
  items = products.map(product => Item {
    ..samples.on_sale(product.tag.price, product.tag.sale_price),
    offer: match product.promotion {
      :no_offer => none
      :three_for_two => Offer {
        code: "a",
        deal: :cheapest_off(CheapestOff { quantity: 3, percent: 100 }),
      }
      :two_for_ten => Offer {
        code: "b",
        deal: :fixed_price(FixedPrice { quantity: 2, price: 1000 }),
      }
      :second_half_price => Offer {
        code: "a",
        deal: :cheapest_off(CheapestOff { quantity: 2, percent: 50 }),
      }
    },
    staff_rate: match product.sort {
      :general => StaffRate { pot: :general, percent: 30 }
      :workwear => StaffRate { pot: :workwear, percent: 50 }
      :excluded => none
    },
  })

  numbered(items, first)
}

// The general allowance and the one for workwear.
type Pots = [Int; 2]

fn pots(amounts: Amounts) -> Pots { [amounts.general, amounts.workwear] }

fn percent(price: Int, rate: Int) -> Int {
  price.mul_div(rate, 100, :half_up) else panic("it fits")
}

// Returns each group with its public price.
fn model_groups(items: [Item]) -> List<(List<Item>, Int)> {
  var waiting = items.sorted_by(item => (-item.sale_price, -item.price, item.line))
  var found = List<(List<Item>, Int)>()
  while waiting.first() is some(first) {
    alike = waiting.filter(item => item.offer == first.offer)
    group = match first.offer?.deal {
      some(:fixed_price(deal)) if alike.size >= deal.quantity => {
        bundle = copy alike[..deal.quantity]
        (bundle, min(bundle.sum(item => Int(item.sale_price)), deal.price))
      }
      some(:cheapest_off(deal)) if alike.size >= deal.quantity => {
        bundle = copy alike[..deal.quantity]
        saving = percent(bundle[deal.quantity - 1].sale_price, deal.percent)
        (bundle, bundle.sum(item => Int(item.sale_price)) - saving)
      }
      else => (copy alike[..1], Int(first.sale_price))
    }

    waiting.retain(item => not group.0.has(item))
    found.push(group)
  }

  found
}

fn model_ordinary(items: [Item]) -> Int { model_groups(items).sum(group => group.1) }

fn turn(items: [Item], public_price: Int) -> (Int, Int, Int) {
  full = items.sum(item => Int(item.price))
  (10_000 * (full - public_price) / max(full, 1), -full, items[0].line)
}

// Returns the total and the allowance used.
fn model_price(items: [Item], budget: Pots) -> (Int, Pots) {
  var total = 0, used: Pots = [0, 0]
  for (group, public_price) in model_groups(items).sorted_by(group => turn(group.0, group.1)) {
    var staff_price = 0, would_use = used
    for item in group.sorted_by(item => turn([item], item.sale_price)) {
      pot = if item.staff_rate?.pot == :workwear { 1 } else { 0 }
      off = min(percent(item.price, item.staff_rate?.percent else 0), budget[pot] - would_use[pot])
      staff_price += min(item.price - off, item.sale_price)
      if item.price - off < item.sale_price { would_use[pot] += off }
    }

    total += min(staff_price, public_price)
    if staff_price < public_price { used = would_use }
  }

  (total, used)
}

data ModelReceipt {
  items: List<Item> = [],
  paid: Int = 0,
  used: Pots = [0, 0],
  limit: Pots = [0, 0],
}

// A sale returns nothing, and a return adds nothing.
fn ModelReceipt.change(edit self, numbers: [Int], added: [Item], edit left: Pots) {
  free: Pots = [left[0] + @used[0], left[1] + @used[1]]
  if not added.is_empty() { @limit = free }

  var extras = copy added
  for gone in @items.filter(item => numbers.has(item.line)) {
    if extras.find_where(item => Item { ..item, line: gone.line } == gone) is some(at) {
      _ = extras.remove(at)
    }
  }

  most = @paid + min(model_ordinary(added), model_ordinary(extras))
  @items = @items.filter(item => not numbers.has(item.line)) + added
  var priced = model_price(@items, [min(free[0], @limit[0]), min(free[1], @limit[1])])
  if priced.0 >= most { priced = model_price(@items, @used) }
  @paid = min(priced.0, most)
  @used = priced.1
  left = [free[0] - @used[0], free[1] - @used[1]]
}

type Earnings = Int where 0 <= it <= 1500

// The bits of `lines` choose among a receipt's lines.
type Step =
  | shift(general: Earnings, workwear: Earnings)
  | buy(Products)
  | give_back(receipt: u8, lines: u16)
  | swap(receipt: u8, lines: u16, products: Products)

type Steps = List<Step> where it.size <= 20

data World {
  allowance: Allowance = Allowance {},
  receipts: List<Receipt> = [],
  left: Pots = [0, 0],
  models: List<ModelReceipt> = [],
}

fn World.take_step(edit self, step: Step) {
  match step {
    :shift(general, workwear) => {
      @allowance = @allowance.with_shift(Amounts { general, workwear })
      @left = [@left[0] + general, @left[1] + workwear]
    }
    :buy(products) => {
      @receipts.push(receipt.sell(to_items(products, 1), edit @allowance))
      @models.push(ModelReceipt {})
      @models[@models.size - 1].change([], to_items(products, 1), edit @left)
    }
    :give_back(which, bits) => @revise(which % @receipts.size, bits, none)
    :swap(which, bits, products) => @revise(which % @receipts.size, bits, products)
  }
}

fn World.revise(edit self, at: Int, bits: u16, products: Products?) {
  before = copy @receipts[at]
  numbers = before.kept.map(line => line.item.line).filter(line => ((bits >> (line % 16)) & 1) == 1)
  if products is some(taken) {
    added = to_items(taken, before.line_count() + 1)
    @receipts[at].exchange(numbers, added, edit @allowance)
    @models[at].change(numbers, added, edit @left)
  } else {
    @receipts[at].take_back(numbers, edit @allowance, has_left: false)
    @models[at].change(numbers, [], edit @left)
  }

  // The changes in the history explain all of the money.
  made = history.transaction(:exchange, Moment.epoch(), "till", before, @receipts[at])
  expect made.changes.sum(change => (change.after?.paid else 0) - (change.before?.paid else 0))
    == made.due - made.refund
}

test "receipts agree with the model, and returning everything undoes them" (
  first: Products,
  earned: (Earnings, Earnings),
  steps: Steps,
) {
  var world = World {}
  opening: List<Step> = [:shift(earned.0, earned.1), :buy(first)]
  for step in opening + steps {
    world.take_step(step)
    expect pots(world.allowance.remaining()) == world.left
    for at, real in world.receipts {
      model = world.models[at]
      expect real.kept_items() == model.items
      expect real.paid() == model.paid and pots(real.used) == model.used
      expect basket.ordinary_price(model.items) == model_ordinary(model.items)
      expect real.paid() <= model_ordinary(model.items)
    }
  }

  for at in 0..world.receipts.size { world.revise(at, 0xffff, none) }
  expect world.allowance.used == Amounts {}
  expect world.receipts.all(real => real.refunded == real.charged)
}
