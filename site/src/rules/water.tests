const drip = Drip { spot: Spot { column: 32, row: 24 }, falls_at: 10, weight: :medium }

fn water_at(column: Int) -> Water { Water.at(column * grains_per_tile, [drip], 1.0) }

// The largest bend along the drip's own column, from `low` to `high` tiles above it.
fn largest_bend(water: Water, low: Int, high: Int) -> Int {
  var largest = 0
  for up in middle_of(24 + low)..middle_of(24 + high) by 32 {
    largest = max(largest, water.bend_at(middle_of(32), up).up.abs())
  }

  largest
}

test "the water is still before a drip falls, and again once its ripple has died" {
  expect water_at(9).is_still()
  expect not water_at(11).is_still() and not water_at(35).is_still()
  expect water_at(36).is_still()
}

test "a ripple spreads outward" {
  expect largest_bend(water_at(10), 0, 23) == 0
  expect largest_bend(water_at(11), 5, 23) == 0
  expect largest_bend(water_at(14), 0, 6) > 100
  expect largest_bend(water_at(14), 10, 23) == 0
  expect largest_bend(water_at(22), 10, 23) > 100
}

test "a ring is as high, and bends the view as far outward, on every side" {
  water = water_at(18)
  [above, below, left, right, aslant] = [(0, 5), (0, -5), (-5, 0), (5, 0), (3, -4)].map(
    ((across, up)) => water.bend_at(middle_of(32 + across), middle_of(24 + up))
  ) else panic("there are five")
  expect above.crest != level_crest
  expect [below, left, right, aslant].all(it => it.crest == above.crest)
  expect above.across == 0 and below.across == 0
  expect right.across != 0 and left.across == -right.across
  expect left.up != 0 and left.up == right.up

  // Each of the bends is rounded to a grain.
  expect ((above.up - below.up) - (right.across - left.across)).abs() <= 1
}

test "a late drip's ripple carries over into the next lap" {
  late = Drip { ..drip, falls_at: 60 }
  expect Water.at(2 * grains_per_tile, [late], 1.0) == water_at(16)
}

test "a heavier drip bends the view further" {
  bends = Weight.all.map(weight => {
    largest_bend(Water.at(20 * grains_per_tile, [Drip { ..drip, weight }], 1.0), 0, 23)
  })

  expect bends[0] < bends[1] < bends[2]
}
