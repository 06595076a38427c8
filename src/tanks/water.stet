// Water as whole kilograms of each origin, and the ways to take a share of it.
pub module

// The spec sets no limit. This one is only here so that three amounts add up within 64 bits.
pub const max_kg = 1_000_000_000_000_000_000

pub type Kg = Int where 0 <= it <= max_kg

pub data Mix { coastal: Kg = 0, exchanged: Kg = 0, fresh: Kg = 0 }

pub fn Mix.total(self) -> Int { @coastal + @exchanged + @fresh }

pub fn Mix.plus(self, other: Mix) -> Mix {
  proved require @total() + other.total() <= max_kg

  Mix {
    coastal: @coastal + other.coastal,
    exchanged: @exchanged + other.exchanged,
    fresh: @fresh + other.fresh,
  }
}

pub fn Mix.minus(self, part: Mix) -> Mix {
  proved require is_part_of(part, self)

  Mix {
    coastal: @coastal - part.coastal,
    exchanged: @exchanged - part.exchanged,
    fresh: @fresh - part.fresh,
  }
}

pub spec fn is_part_of(part: Mix, whole: Mix) -> Bool {
  part.coastal <= whole.coastal and part.exchanged <= whole.exchanged and part.fresh <= whole.fresh
}

// Whether `share` is `held * amount / total`, rounded down.
spec fn is_rounded_down(share: Int, held: Int, amount: Int, total: Int) -> Bool {
  share * total <= held * amount < (share + 1) * total
}

// Whether each origin in `part` is its exact share of `amount`, rounded down.
pub spec fn is_share_of(part: Mix, whole: Mix, amount: Int) -> Bool {
  total = whole.coastal + whole.exchanged + whole.fresh
  is_rounded_down(part.coastal, whole.coastal, amount, total)
    and is_rounded_down(part.exchanged, whole.exchanged, amount, total)
    and is_rounded_down(part.fresh, whole.fresh, amount, total)
}

// The water that a transfer or an exchange of `amount` takes. Each origin is rounded down, so the
// remainders stay behind, and the share can be up to 2 kg short.
pub fn Mix.share(self, amount: Kg) -> Mix {
  proved require 1 <= amount <= @total()
  claim is_share_of(result, self, amount)
  claim is_part_of(result, self)
  claim amount - 2 <= result.total() <= amount
  claim if amount == @total() { result == self }

  total = @total()
  Mix {
    coastal: @coastal.mul_div(amount, total, :floor) else never,
    exchanged: @exchanged.mul_div(amount, total, :floor) else never,
    fresh: @fresh.mul_div(amount, total, :floor) else never,
  }
}

// Whether `share` is less than a kilogram from `held * amount / total`.
spec fn is_near(share: Int, held: Int, amount: Int, total: Int) -> Bool {
  (share - 1) * total < held * amount < (share + 1) * total
}

// The water that a discharge of exactly `amount` releases. Coastal water is rounded up, since
// rounding it down would let a small discharge from a dirty tank pass as clean.
pub fn Mix.outflow(self, amount: Kg) -> Mix {
  proved require 1 <= amount <= @total() <= max_kg
  claim result.total() == amount
  claim is_part_of(result, self)
  claim (result.coastal > 0) == (@coastal > 0)
  claim is_near(result.coastal, @coastal, amount, @total())
  claim is_near(result.exchanged, @exchanged, amount, @total())
  claim is_near(result.fresh, @fresh, amount, @total())

  // Rounding the running totals, and not each origin, makes the three add up to the amount.
  total = @total()
  coastal = @coastal.mul_div(amount, total, :ceiling) else never
  salt = (@coastal + @exchanged).mul_div(amount, total, :ceiling) else never
  Mix { coastal, exchanged: salt - coastal, fresh: amount - salt }
}
