// A painter's allowance of paint. One unit paints one pixel.
must not panic

// The protocol sends an amount as a u32, and likewise an interval's milliseconds.
pub type Amount = Int where 0 <= it <= 0xffff_ffff
pub type Interval = Duration where 1ms <= it <= 4_294_967_295ms and it.micros() % 1000 == 0

// A painter gets one unit in each `refill_interval`, until they have `capacity`.
pub data Ration { capacity: Amount, refill_interval: Interval }

// How much paint a painter had at one moment. What has refilled since is worked out when needed.
pub data Allowance { units: Amount, as_of: Moment }

pub fn Allowance.full(ration: Ration, now: Moment) -> Allowance {
  Allowance { units: ration.capacity, as_of: now }
}

// If the clock has been set back, nothing refills until it catches up, so no time counts twice.
pub fn Allowance.available(self, ration: Ration, now: Moment) -> Amount {
  spec elapsed = max(now.micros() - @as_of.micros(), 0)
  claim result == min(@units + elapsed / ration.refill_interval.micros(), ration.capacity)

  min(@units + max(now - @as_of, 0s) / ration.refill_interval, ration.capacity)
}

// Returns none if less than `cost` is available.
pub fn Allowance.after_spending(self, cost: Size, ration: Ration, now: Moment) -> Allowance? {
  // A painter can always spend what they have, and never more, and is charged just that.
  claim (result is not none) == (cost <= @available(ration, now))
  claim if result is some(left) {
    left.available(ration, now) == @available(ration, now) - cost
  }

  // No timing of requests makes paint. Each unit that's gained uses up an interval that has passed.
  claim if result is some(left) {
    @as_of <= left.as_of <= max(@as_of, now)
      and (left.units + cost - @units) * ration.refill_interval.micros()
        <= left.as_of.micros() - @as_of.micros()
  }

  available = @available(ration, now)
  if cost > available { return none }

  // Progress toward the next unit is kept, but a full allowance makes none.
  as_of = if available == ration.capacity {
    max(@as_of, now)
  } else {
    @as_of + ration.refill_interval * (available - @units)
  }

  Allowance { units: available - cost, as_of }
}
