import server/saved_state
import ./access { Role }
import ./basket { Offer }
import ./history
import ./products { FloorLevel, item_of, PriceTag, Product, Sort }
import ./state { Purchase, State }
import ./samples {
  excluded, in_offer, item, numbered, on_sale, three_for, three_for_two, two_for, with_floor,
  workwear,
}
import ./values { Label, Percent, Price }

// A worker with one receipt.
data Shopper { receipt: Receipt, allowance: Allowance }

fn buy(items: [Item], earned: Cents) -> Shopper {
  var allowance = Allowance.empty().with_shift(Amounts { general: earned })
  receipt = sell(numbered(items), edit allowance)
  Shopper { receipt, allowance }
}

// Returns the refund.
fn Shopper.give_back(edit self, numbers: [Int], has_left: Bool = false) -> Int {
  before = @receipt.paid()
  @receipt.take_back(numbers, edit @allowance, has_left)
  before - @receipt.paid()
}

fn Shopper.earn(edit self, general: Cents) {
  @allowance = @allowance.with_shift(Amounts { general })
}

fn Shopper.used(self) -> Int { @allowance.used.general }

fn Shopper.costs(self) -> List<Int> { @receipt.kept.map(line => line.paid()) }

test "the allowance that a return frees moves to what was kept" {
  var ann = buy([item(1000), item(1000)], earned: 300)
  expect ann.give_back([1]) == 1000 and ann.used() == 300
  expect ann.give_back([2]) == 700 and ann.used() == 0
}

test "the free item of a bundle refunds nothing" {
  var ann = buy(in_offer(three_for_two(), List.filled(3, excluded(900))), earned: 0)
  expect ann.give_back([each(1..=3)]) == 0
}

test "a broken bundle falls back on the staff discount" {
  var ann = buy(in_offer(three_for_two(), List.filled(3, item(1000))), earned: 5000)
  expect ann.give_back([3]) == 600 and ann.used() == 600
}

test "if the rest would cost more than was paid, the difference is waived" {
  var ann = buy(in_offer(three_for(1000), List.filled(3, item(900))), earned: 5000)
  expect ann.give_back([1]) == 0 and ann.used() == 0
  expect ann.receipt.kept.map(line => Int(line.waived)) == [400, 400]
  expect ann.give_back([2]) == 370 and ann.used() == 270
  expect ann.give_back([3]) == 630 and ann.used() == 0
}

test "what was waived is set against a later refund from the same offer, and no other" {
  var ann = buy(in_offer(three_for(1000), List.filled(3, item(600))) + [item(500)], earned: 0)
  expect ann.give_back([1]) == 0
  expect ann.give_back([4]) == 500 and ann.receipt.paid() == 1000
  expect ann.give_back([2]) == 400 and ann.receipt.paid() == 600
}

test "the allowance that a return frees goes to a broken offer only if that lowers its price" {
  (bundle, refund, used) = each((1500, 700, 0), (1501, 701, 300))
  var ann = buy([item(1000)] + in_offer(three_for(bundle), List.filled(3, item(900))), earned: 300)
  expect ann.give_back([2]) == 0
  expect ann.give_back([1]) == refund and ann.used() == used
}

test "a broken offer doesn't take allowance that another one could gain from" {
  shirts = in_offer(three_for(900), List.filled(3, item(900)))
  var ann = buy(shirts + in_offer(two_for(450), [item(500), item(500)]), earned: 150)
  expect ann.give_back([1, 4]) == 100 and ann.used() == 150
  expect ann.costs() == [450, 450, 350]
}

test "a broken offer doesn't take allowance from a line that's kept" {
  var ann = buy([item(800)] + in_offer(three_for(1600), List.filled(3, item(900))), earned: 240)
  expect ann.give_back([2]) == 0
  expect ann.costs() == [560, 800, 800]
}

test "what's kept is priced as one basket if the allowance leaves nothing to waive" {
  var ann = buy([item(800)] + in_offer(three_for(1600), List.filled(3, item(900))), earned: 540)
  expect ann.give_back([2]) == 100
  expect ann.costs() == [800, 630, 630]
}

test "a return doesn't spend allowance that was earned after the sale" {
  var ann = buy([item(10_000), item(100)], earned: 0)
  ann.earn(5000)
  expect ann.give_back([2]) == 100 and ann.used() == 0
}

test "a return doesn't spend allowance that another receipt has used since" {
  var ann = buy(in_offer(three_for_two(), List.filled(3, item(1000))), earned: 600)
  _ = sell(numbered([item(1500)]), edit ann.allowance)
  expect ann.give_back([3]) == 150 and ann.used() == 600
}

test "a worker who has left draws no more allowance" {
  var ann = buy(in_offer(three_for_two(), List.filled(3, item(1000))), earned: 5000)
  expect ann.give_back([3], has_left: true) == 0 and ann.used() == 0
}

test "a line can't be returned twice" {
  var ann = buy([item(1000), item(1000)], earned: 0)
  _ = ann.give_back([1])
  expect ann.give_back([2, 1]) fails NotKept { line: 1 }
}

// Returns what's due, which is negative for a refund.
fn Shopper.swap(edit self, numbers: [Int], items: [Item]) -> Int {
  before = @receipt.paid()
  @receipt.exchange(numbers, numbered(items, @receipt.line_count() + 1), edit @allowance)
  @receipt.paid() - before
}

test "another size takes the returned one's place in a bundle" {
  shirt = in_offer(three_for_two(), [item(1000)])
  var ann = buy(shirt + shirt + shirt, earned: each(0, 300, 5000))
  expect ann.swap([2], shirt) == 0 and ann.used() == 0
  expect ann.receipt.kept.map(line => line.item.line) == [1, 3, 4]
}

test "an exchange reuses the allowance that it frees, and settles the difference" {
  var ann = buy([item(1000)], earned: 300)
  expect ann.swap([1], [item(1000)]) == 0 and ann.used() == 300
  expect ann.swap([2], [item(2000)]) == 1000 and ann.used() == 300
  expect ann.swap([3], [item(500)]) == -1350 and ann.used() == 150
  expect ann.swap([4], [excluded(500)]) == 150 and ann.used() == 0
  expect ann.give_back([5]) == 500 and ann.receipt.refunded == ann.receipt.charged
}

test "a kept line can still use what the worker had when it was bought" {
  var ann = buy([item(1000), item(1000), item(1000)], earned: 400)
  ann.earn(5000)
  expect ann.swap([1], [item(1000)]) == -300
  expect ann.receipt.kept.map(line => Int(line.staff_discount)) == [300, 100, 300]
}

test "an exchange gives each allowance its own share" {
  var ann = buy([item(1000)], earned: 300)
  ann.allowance = ann.allowance.with_shift(Amounts { workwear: 400 })
  expect ann.swap([1], [workwear(1000)]) == -100
  expect ann.allowance.used == Amounts { workwear: 400 }
}

test "a new item that joins a broken offer shares what's waived, and may make it whole" {
  shirt = in_offer(three_for(600), [item(900)])
  var ann = buy(shirt + shirt + shirt + [item(100), item(100)], earned: 0)
  expect ann.give_back([1, 2]) == 0
  expect ann.swap([4], shirt) == 800
  expect ann.receipt.kept.map(line => Int(line.waived)) == [150, 0, 150]
  expect ann.swap([5], shirt) == -1000
}

test "what was waived stays so for another size, but can't be spent on something else" {
  shirt = in_offer(three_for(1000), [item(900)])
  var ann = buy(shirt + shirt + shirt, earned: 0)
  expect ann.swap([1], [item(100)]) == 100
  expect ann.swap([2], shirt) == 0
  expect ann.swap([3, 4, 5], [item(1900)]) == 800
}

// The last of the allowance can't beat the coat's sale price, so it goes to the jumper. With the
// socks' share too it just could, which would leave nothing for the jumper.
fn buy_coat_jumper_and_socks() -> Shopper {
  buy([on_sale(20_000, 18_000), on_sale(6000, 5100), item(1000)], earned: 2100)
}

test "the allowance that a return frees doesn't move where it would make the rest dearer" {
  var ann = buy_coat_jumper_and_socks()
  expect ann.give_back([3], has_left: each(false, true)) == 700 and ann.used() == 1800
}

test "the allowance that an exchange frees doesn't move where it would make the rest dearer" {
  var ann = buy_coat_jumper_and_socks()
  expect ann.swap([3], [excluded(500)]) == -200 and ann.used() == 1800
}

test "where nothing is waived, an offer that loses an item isn't priced apart from the rest" {
  offered = in_offer(three_for_two(), [on_sale(6000, 5100), item(4000)])
  var ann = buy(offered + [on_sale(20_000, 18_000)], earned: 2100)
  expect ann.give_back([2]) == 2900 and ann.costs() == [5100, 17_900]
}

test "another size doesn't give back the allowance while the worker keeps its discount" {
  // The first two are the bundle, and a swap puts its line last.
  items = in_offer(two_for(12_000), [excluded(10_000), item(10_000), item(10_000)])
  var ann = buy(items, earned: 3000)
  expect ann.swap([1], items[..1]) == 0 and ann.used() == 3000
  expect ann.receipt.paid() == 19_000 and ann.receipt.kept.all(line => line.waived == 0)
}

test "an item that's swapped for another size passes its staff discount on" {
  items = in_offer(two_for(12_000), [excluded(10_000), item(10_000), item(10_000)])
  var ann = buy(items, earned: 3000)
  expect ann.swap([1, 3], [items[2], items[0]]) == 0 and ann.used() == 3000
}

test "new items that split up a discounted bundle don't give back its allowance" {
  offer = two_for(15_000)
  var ann = buy(in_offer(offer, [item(10_000), item(10_000)]) + [excluded(100)], earned: 6000)
  expect ann.swap([3], in_offer(offer, [excluded(10_100), excluded(9900)])) == 14_900
  expect ann.used() == 6000
}

test "new items that make a bundle of their own cost no more than that bundle" {
  coat = in_offer(three_for(10_000), [item(18_000)])
  var ann = buy(coat + coat + coat, earned: 0)
  expect ann.swap([1, 2], coat + coat + coat) == 10_000
}

test "what's waived on a new bundle isn't set against an item that's swapped with it" {
  coat = in_offer(three_for(10_000), [item(18_000)])
  var ann = buy(coat + coat + coat + [item(5000)], earned: 0)
  expect ann.swap([1, 2, 4], coat + coat + coat + [item(5000)]) == 10_000
}

test "a swap is only an even one if the floors match" {
  (floor, due) = each((800, 0), (900, 100), (1000, 200), (0, -100))
  shirts = in_offer(two_for(2000), [item(1000), with_floor(item(1000), 800)])
  var ann = buy(shirts, earned: 5000)
  expect ann.swap([2], [with_floor(shirts[1], floor)]) == due and ann.used() == 500 - due
  expect ann.costs() == [700, 800 + due]
}

test "a waiver may go below a floor, since a return never costs money" {
  shirts = in_offer(three_for(3000), List.filled(4, with_floor(item(9000), 7000)))
  var ann = buy(shirts, earned: 10_000)
  expect ann.give_back([1, 2]) == 0 and ann.receipt.paid() == 10_000
  expect ann.receipt.kept.map(line => Int(line.staff_discount)) == [2000, 0]
}

test "what's kept is priced one by one if its offer no longer saves anything" {
  shirts = in_offer(two_for(10_000), [item(7000), on_sale(7000, 2500), item(7000)])
  var ann = buy(shirts + [on_sale(10_000, 8500)], earned: 2000)
  expect ann.costs() == [5000, 2500, 5000, 8000]
  _ = if each(true, false) { ann.give_back([3]) } else { ann.swap([2, 3], [shirts[1]]) }
  expect ann.costs().sorted() == [2500, 5000, 8500] and ann.used() == 2000
  expect ann.receipt.kept.all(line => line.waived == 0)
}

test "items that are priced one by one still belong to their offer" {
  shirts = in_offer(two_for(3000), List.filled(2, item(7000)) + List.filled(2, item(1000)))
  var ann = buy(shirts, earned: 0)
  expect ann.costs() == [1500, 1500, 1000, 1000]

  // On their own, the cheap pair would be refunded $20 here.
  expect ann.give_back([1, 3, 4]) == 0 and ann.receipt.kept[0].waived == 2000
}

// An earlier version shared a waiver among all the lines. This is how it saved two $100 kettles and
// three $90 shirts at 3 for $90, once a shirt was returned.
fn with_old_receipt() -> Shopper {
  shirts = in_offer(three_for(9000), List.filled(3, item(9000)))
  var ann = buy([item(10_000), item(10_000)] + shirts, earned: 6000)
  rest = repricing.items_after(ann.receipt.kept, [3], [])
  lines = pricing.price(rest, Budget { total: ann.receipt.latest_limit_amounts })
  kept = repricing.waive_above(lines, ann.receipt.paid())
  ann.receipt = Receipt { ..ann.receipt, kept, returned: ann.receipt.items_on([3]) }
  expect ann.costs() == [5031, 5031, 6469, 6469]
  ann
}

test "on an old receipt, a line in no offer is refunded what it shows, and costs no more if kept" {
  var ann = with_old_receipt()
  expect ann.give_back([1]) == 5031 and ann.costs() == [5031, 6469, 6469] and ann.used() == 3000
  ann = with_old_receipt()
  expect ann.give_back([4, 5]) == 12_938 and ann.costs() == [5031, 5031]
  expect ann.give_back([1]) == 5031 and ann.costs() == [5031] and ann.used() == 3000
}

test "on an old receipt, an offer's waiver is what its own lines show" {
  var ann = with_old_receipt()
  expect ann.give_back([4]) == 3938 and ann.costs() == [5031, 5031, 9000]
}

test "on an old receipt, another size is still free, and anything else is credited what it shows" {
  var ann = with_old_receipt()
  expect ann.swap([1, 2], [item(10_000), item(10_000)]) == 0 and ann.used() == 6000
  expect ann.swap([6], [item(9000)]) == 6300 - 5031
  expect ann.costs() == [6469, 6469, 5031, 6300]
}

// The tests below judge returns and exchanges by the harm that they mustn't do, and not by the
// rules of repricing. Prices are small, so that a small range of allowances covers every case.
table Tag | price: Int | sale_price: Int {
  socks   | 10         | 10
  shirt   | 40         | 40
  jeans   | 50         | 50
  jumper  | 60         | 51
  boots   | 100        | 80
  coat    | 200        | 180
}

Tag is PriceTag {
  fn terms(self) -> (Label, Price, Price) { (@name, @price, @sale_price) }
}

table Floor   | percent: Int {
  no_floor    | 0
  high        | 80
  whole_price | 100
}

Floor is FloorLevel {
  fn percent_of_price(self) -> Percent { @percent }
}

// A product's promotion is whether it's in the test's offer.
type Drawn = Product<Tag, Bool, Floor>
type Products = List<Drawn> where 1 <= it.size <= 8

fn to_items(products: [Drawn], offer: Offer) -> List<Item> {
  products.map(product => item_of(product, if product.promotion { some(offer) } else { none }))
}

fn buy_with_both(items: [Item], earned: Cents) -> Shopper {
  var allowance = Allowance.empty().with_shift(Amounts { general: earned, workwear: earned })
  Shopper { receipt: sell(numbered(items), edit allowance), allowance }
}

fn Shopper.loose_lines(self) -> List<Line> { @receipt.kept.filter(line => line.item.offer is none) }

test "an item that's in no offer is refunded or credited at least what it cost" (
  products: Products,
  taken: Drawn,
  has_left: Bool,
) {
  offer = each(three_for(100), three_for_two())

  // With one of everything, there are always items that compete for the last of the allowance.
  one_of_each =
    Tag.all.map(tag => Drawn { tag, sort: :general, promotion: false, floor: :no_floor })
  for earned in 0..150 {
    bought = buy_with_both(to_items(products + one_of_each, offer), earned)
    for line in bought.loose_lines() {
      var swapper = copy bought
      due = swapper.swap([line.item.line], to_items([taken], offer))
      expect due <= taken.tag.sale_price - line.paid()
    }

    var ann = copy bought
    while ann.loose_lines().last() is some(line) {
      expect ann.give_back([line.item.line], has_left) >= line.paid()
    }
  }
}

fn Shopper.expect_allowance_covers_saving(self, apart_from: Int) {
  saving = basket.ordinary_price(@receipt.kept_items()) - @receipt.paid()
  expect saving - apart_from <= @allowance.used.general + @allowance.used.workwear
  expect @receipt.kept.sum(line => Int(line.waived)) <= apart_from
}

fn price_in_offer(items: [Item]) -> Int {
  basket.ordinary_price(items.filter(item => item.offer is not none))
}

test "until an offer loses an item, all that a worker saves comes out of their allowance" (
  products: Products,
  tag: Tag,
  extras: Products,
  earned: u8,
  bits: u16,
) {
  offer = each(two_for(100), three_for(100), three_for_two())

  // These cost the same, so a swap can change which of them are bundled.
  alike = Sort.all.map(sort => Drawn { tag, sort, promotion: true, floor: :no_floor })
  var ann = buy_with_both(to_items(products + alike, offer), earned), open_to_anyone = 0
  for added in [[], [], to_items(extras, offer)] {
    swapped = ann.receipt.kept_items().filter(item => ((bits >> (item.line % 16)) & 1) == 0)
    taken = swapped.reversed() + added
    expect ann.swap(swapped.map(item => item.line), taken) <= basket.ordinary_price(added)

    // Anyone could have returned those lines, and bought what's taken as a bundle of its own.
    open_to_anyone += max(price_in_offer(added) - price_in_offer(taken), 0)
    ann.expect_allowance_covers_saving(apart_from: open_to_anyone)
  }

  _ = ann.give_back(ann.loose_lines().map(line => line.item.line))
  ann.expect_allowance_covers_saving(apart_from: open_to_anyone)
}

// One trip to the register, after a shift. The bits of `lines` choose what's brought back. If
// nothing is taken, it's a return.
data Visit { earned: (u8, u8), lines: u16, taken: Products?, has_left: Bool }
type Visits = List<Visit> where it.size <= 8

fn Shopper.work_before(edit self, visit: Visit) {
  @allowance = @allowance.with_shift(Amounts { general: visit.earned.0, workwear: visit.earned.1 })
}

fn Shopper.make(edit self, visit: Visit, offer: Offer) {
  numbers = @receipt.kept
    .map(line => line.item.line)
    .filter(line => ((visit.lines >> (line % 16)) & 1) == 1)
  _ = match visit.taken {
    some(products) => @swap(numbers, to_items(products, offer))
    none => @give_back(numbers, visit.has_left)
  }
}

test "what was bought at one time never uses more allowance than the worker had then" (
  products: Products,
  earned: u8,
  visits: Visits,
) {
  offer = each(two_for(100), three_for(100), three_for_two())
  var ann = buy_with_both(to_items(products, offer), earned)

  // For each line, which visit it was bought on. This is her only receipt, so on each visit she has
  // all that she's earned.
  var bought_on = List.filled(products.size, 0), had: List<Amounts> = [ann.allowance.earned]
  for visit in visits {
    ann.work_before(visit)
    ann.make(visit, offer)
    bought_on.grow_to(ann.receipt.line_count(), had.size)
    had.push(ann.allowance.earned)
    for then, amounts in had {
      together = ann.receipt.kept.filter(line => bought_on[line.item.line - 1] == then)
      expect amounts.covers(pricing.allowance_used(together))
    }
  }
}

test "an item only costs less than its floor by a sale price, an offer or a broken offer" (
  products: Products,
  earned: u8,
  visits: Visits,
) {
  offer = each(two_for(100), three_for(100), three_for_two())
  var ann = buy_with_both(to_items(products, offer), earned)
  expect_floors_hold(ann.receipt)
  for visit in visits {
    ann.work_before(visit)
    ann.make(visit, offer)
    expect_floors_hold(ann.receipt)
  }
}

fn expect_floors_hold(receipt: Receipt) {
  for line in receipt.kept {
    lowest = min(line.item.floor_price, line.item.sale_price)
    from_offer = if line.item.offer is none { 0 } else { line.offer_discount + line.waived }
    expect line.paid() + from_offer >= lowest
  }
}

fn lines_in(receipt: Receipt, offer: Offer?) -> List<Line> {
  receipt.kept.filter(line => line.item.offer == offer)
}

fn waived_on(lines: [Line]) -> Int { lines.sum(line => Int(line.waived)) }

fn expect_offers_kept_apart(before: Receipt, after: Receipt) {
  returned = after.returned[before.returned.size..]
  added = after.kept_items().filter(item => item.line > before.line_count())

  // These leave nothing of an offer behind, so they owe nothing to what's kept.
  whole = before.kept.filter(line => {
    offer = line.item.offer else return returned.has(line.item)
    lines_in(before, offer).all(other => returned.has(other.item))
  })

  credit = before.paid() + basket.ordinary_price(added) - after.paid()
  expect credit >= pricing.total(whole)

  // Their allowance goes back too, unless the worker gets something for it.
  if added.is_empty() and credit == pricing.total(whole) {
    expect before.used.minus(pricing.allowance_used(whole)).covers(after.used)
  }

  for line in after.kept {
    offer = line.item.offer
    expect line.waived == 0
      or (offer is not none and after.returned.any(item => item.offer == offer))

    // An offer that this visit didn't touch neither pays off what was waived nor adds to it.
    if returned.any(item => item.offer == offer) or added.any(item => item.offer == offer) {
      continue
    }

    (was, now) = (lines_in(before, offer), lines_in(after, offer))
    expect waived_on(now) <= waived_on(was)
    expect waived_on(was) == 0 or pricing.total(now) <= pricing.total(was)
  }
}

test "what's waived for an offer is never set against anything outside it" (
  first: Products,
  second: Products,
  earned: u8,
  visits: Visits,
) {
  offers = [each(two_for(30), three_for(100)), each(two_for(100), three_for_two())]
  var ann = buy_with_both(to_items(first, offers[0]) + to_items(second, offers[1]), earned)
  for at, visit in visits {
    before = copy ann.receipt
    ann.work_before(visit)
    ann.make(visit, offers[at % 2])
    expect_offers_kept_apart(before, ann.receipt)

    // Whatever has happened so far, any one line could come back next, or all of an offer's.
    one_by_one = ann.receipt.kept.map(line => List.filled(1, line))
    for lines in one_by_one + offers.map(offer => lines_in(ann.receipt, offer)) {
      var next = copy ann
      _ = next.give_back(lines.map(line => line.item.line))
      expect_offers_kept_apart(ann.receipt, next.receipt)
    }
  }
}

// This doesn't look at seasons at all. Whatever she does with her receipt, she can't get more off
// than she had used at the close, could carry on from it, and has earned since.
test "what has expired is never spent" (
  products: Products,
  earned: u8,
  carry_over: u8,
  visits: Visits,
) {
  offer = each(two_for(100), three_for_two())
  var ann = buy_with_both(to_items(products, offer), earned)
  most = Amounts { general: carry_over, workwear: carry_over }
  (lasting, earned_before) = (ann.receipt.used.plus(most), ann.allowance.earned)
  ann.allowance.close(most)
  for visit in visits {
    expired = ann.allowance.expired()
    ann.work_before(visit)
    ann.make(visit, offer)
    since = ann.allowance.earned.minus(earned_before)
    expect lasting.plus(since).covers(ann.receipt.used.plus(ann.allowance.remaining()))
    expect ann.allowance.expired().covers(expired)
  }
}

test "an exchange can give one allowance back to a closed season while it draws on the other" {
  var ann = buy([item(1000)], earned: 300)
  ann.allowance.close(Amounts { general: 100 })
  ann.allowance = ann.allowance.with_shift(Amounts { workwear: 400 })
  expect ann.swap([1], [workwear(1000)]) == -100
  expect ann.allowance.row(1).expired == Amounts { general: 200 }
  expect ann.allowance.row(2).used == Amounts { workwear: 400 }
  expect ann.allowance.remaining() == Amounts { general: 100 }
}

test "what a return has let expire can't be drawn again by that receipt" {
  var ann = buy([item(1000)] + in_offer(three_for_two(), List.filled(3, item(1000))), earned: 300)
  ann.allowance.close(Amounts {})
  expect ann.give_back([1]) == 700 and ann.allowance.expired() == Amounts { general: 300 }
  expect ann.give_back([2]) == 0 and ann.used() == 0
}

// These test some of `State.rules`. They're here because no other module can make such receipts.
fn refusal(earlier: Receipt, later: Receipt) -> Text? {
  var before = State {}, tx = saved_state.fake_tx("till", Moment.epoch(), Role.register.rank)
  before.purchases.put("p", Purchase { worker: "ann", at: Moment.epoch(), receipt: earlier })
  var after = copy before
  made = history.transaction(:exchange, Moment.epoch(), "till", earlier, later, Amounts {})
  after.purchases.put("p", Purchase { worker: "ann", at: Moment.epoch(), receipt: later })
  after.transactions.put(("p", "t"), made)
  saved_state.run_rules(before, after, edit tx)
  tx.broken_rule.map(broken => "{broken.text()}")
}

test "a receipt that drops a limit can't be saved" {
  var ann = buy([item(100), item(100), item(100)], earned: 0)
  _ = ann.swap([1], [item(100)])
  earlier = copy ann.receipt
  _ = if each(true, false) { ann.swap([2], [item(100)]) } else { ann.give_back([2]) }
  expect refusal(earlier, ann.receipt) is none
  expect refusal(earlier, Receipt {
    ..ann.receipt,
    earlier_limits: ann.receipt.earlier_limits[1..],
  }) == "a line keeps the limit that it was bought with"
}

test "a receipt that leaves out an offer can't be saved" {
  has_offer = each(true, false)
  items = numbered(in_offer(three_for_two(), List.filled(3, item(100))))
  one_by_one = items.flat_map(alone => pricing.price([alone], Budget {}))
  kept = if has_offer { pricing.price(items, Budget {}) } else { one_by_one }
  receipt = Receipt { ..Receipt.empty(), charged: pricing.total(kept), kept }

  var after = State {}, tx = saved_state.fake_tx("till", Moment.epoch(), Role.register.rank)
  made = history.transaction(:sale, Moment.epoch(), "till", Receipt.empty(), receipt, Amounts {})
  after.purchases.put("p", Purchase { worker: "ann", at: Moment.epoch(), receipt })
  after.transactions.put(("p", "t"), made)
  saved_state.run_rules(State {}, after, edit tx)
  expect tx.broken_rule.map(broken => "{broken.text()}")
    == if has_offer { none } else { some("a worker never pays more than an ordinary customer") }
}
