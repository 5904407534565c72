const ten_units = Ration { capacity: 10, refill_interval: 2s }
const noon = Moment.epoch() + 12h

test "paint refills a unit at a time, up to the capacity" {
  empty = Allowance { units: 0, as_of: noon }
  for (elapsed, units) in [(0s, 0), (1999ms, 0), (2s, 1), (19s, 9), (20s, 10), (9_000_000h, 10)] {
    expect empty.available(ten_units, noon + elapsed) == units
  }
}

test "spending keeps the progress toward the next unit" {
  expect Allowance { units: 0, as_of: noon }.after_spending(1, ten_units, noon + 3s) is some(left)
    and left.available(ten_units, noon + 4s) == 1
}

test "time with a full allowance isn't saved up" {
  expect Allowance.full(ten_units, noon).after_spending(10, ten_units, noon + 1h) is some(left)
    and left.available(ten_units, noon + 1h + 1s) == 0
}

test "a clock that goes back and then forward gives no paint" {
  expect Allowance.full(ten_units, noon).after_spending(10, ten_units, noon - 1h) is some(left)
    and left.available(ten_units, noon) == 0
}

test "a lowered capacity applies to paint that was saved before" {
  expect Allowance { units: 50, as_of: noon }.after_spending(11, ten_units, noon) is none
}

test "an interval is a whole number of milliseconds" {
  expect Interval.of(1900us) is none
  expect Interval.of(each(1ms, 1.5s, 4_294_967_295ms)) is not none
}
