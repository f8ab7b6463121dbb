import ./samples { engine_of }

fn crossing_at(rpm: Rpm) -> Advice { :shift(Shift { rpm, cause: :next_pulls_harder }) }
fn limit_at(rpm: Rpm) -> Advice { :shift(Shift { rpm, cause: :limit }) }

// With ratios of 2 and 1, the forces at 6,000 rpm are 2 × 100 and 1 × 200.
const falling = [(1000, 200), (4000, 200), (7000, 50)]

test "the shift is at the first whole rpm past the tie" {
  expect advise(engine_of(falling, 7000), 20_000, 10_000) == crossing_at(6001)
  expect advise(engine_of(falling, 6001), 20_000, 10_000) == crossing_at(6001)
}

test "a tie isn't a lead, even where the next gear's engine speed isn't a round number" {
  readings = [(1900, 0), (2200, 29), (3400, 18)]
  expect advise(engine_of(readings, 2965), 22_000, 18_000) == crossing_at(2951)
  expect advise(engine_of(readings, 2950), 22_000, 18_000) == limit_at(2950)
}

test "the largest torque and ratios don't overflow" {
  engine = engine_of([(0, 100_000), (50_000, 100_000)], 50_000)
  expect advise(engine, 10_000_000, 9_999_999) == limit_at(50_000)
}

test "the shift is at the rev limit if the next gear only ties, or would win later" {
  rev_limit = each(5000, 6000)
  expect advise(engine_of(falling, rev_limit), 20_000, 10_000) == limit_at(rev_limit)
}

test "the shift is at the last reading if that comes before the rev limit" {
  expect advise(engine_of([(1000, 200), (5500, 200)], 7000), 20_000, 10_000) == limit_at(5500)
}

test "a next gear that's stronger from its first measured speed is taken there" {
  expect advise(engine_of([(2000, 300), (5000, 0)], 5000), 20_000, 10_000) == crossing_at(4000)
}

test "curves that just touch get a shift, and curves that don't get a warning" {
  engine = engine_of([(3000, 200), (6000, 200)], 6000)
  expect advise(engine, 20_000, 10_000) == limit_at(6000)
  expect advise(engine, 20_001, 10_000) == :warning(:gap)
}

test "equal and swapped gears get a warning, and the other pairs keep their shifts" {
  expect advise_all(engine_of(falling, 7000), [20_000, 10_000, 10_000, 20_000, 10_000])
    == [crossing_at(6001), :warning(:not_taller), :warning(:not_taller), crossing_at(6001)]
}

expect advise_all(engine_of(falling, 7000), [20_000]).is_empty()

test "a dip in the torque gives one shift, at the first crossing, whose lead is then lost" {
  dipped = engine_of([(1000, 200), (4000, 200), (4100, 0), (4200, 200), (7000, 200)], 7000)
  expect advise(dipped, 20_000, 10_000) == crossing_at(4051)
  expect is_lead_lost(dipped, 20_000, 10_000, Shift { rpm: 4051, cause: :next_pulls_harder })

  smooth = engine_of(falling, 7000)
  expect not is_lead_lost(smooth, 20_000, 10_000, Shift { rpm: 6001, cause: :next_pulls_harder })
  expect not is_lead_lost(smooth, 20_000, 19_000, Shift { rpm: 7000, cause: :limit })
}
