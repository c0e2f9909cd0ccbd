// A receipt: what a worker has bought, what they've paid for it and how much allowance it uses.
import server/store
import ./allowance { Allowance, Amounts, Cents }
import ./basket { Item }
import ./pricing { Line }

pub type Receipt {
  pub readonly kept: List<Line>,
  pub readonly charged: Cents,
  pub readonly used: Amounts,
}
  // The lines account for every cent that was paid, and for all the allowance that's used.
  claim @charged == @kept.sum(line => line.paid())
  claim @used.general == @kept.sum(line => line.drawn(:general))
  claim @used.workwear == @kept.sum(line => line.drawn(:workwear))

pub Receipt is store.Row

pub fn sell(items: [Item], edit allowance: Allowance) -> Receipt {
  claim result.charged <= basket.ordinary_price(items)
  claim allowance.earned == old allowance.earned
  claim allowance.used == (old allowance).used.plus(result.used)

  kept = pricing.price(items, allowance.remaining())
  used = pricing.allowance_used(kept)
  allowance = Allowance { earned: allowance.earned, used: allowance.used.plus(used) }
  Receipt { charged: pricing.total(kept), kept, used }
}
