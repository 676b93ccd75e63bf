import colors

expect white.color() == colors.rgb(255, 255, 255)
expect darkness.color() == colors.rgb(0, 0, 0)
expect white.through(Haze {}) == white

// Half of the light is 188 on a screen, and not 128.
expect Light { bands: [full / 2; 7] }.color() == colors.rgb(188, 188, 188)

test "a unit of air leaves 1/e of the blue" {
  expect white.through(Haze { air: 1.0 }).strength(:blue) == 3_678_794
}

test "air takes more from each band than from the next redder one" {
  left = white.through(Haze { air: 2.0 })
  for i in 1..7 { expect left.bands[i - 1] < left.bands[i] }
}

test "a long path through air leaves orange, and a longer one leaves red" {
  orange = white.through(Haze { air: 4.0 }).color()
  expect orange.red() > 220 and 130 < orange.green() < 160 and orange.blue() < 50
  red = white.through(Haze { air: 14.0 }).color()
  expect red.red() > 190 and red.green() < 70 and red.blue() < 10
}

test "dust dims the light and hardly tints it" {
  gray = white.through(Haze { dust: 1.0 }).color()
  expect 155 < gray.blue() <= gray.green() <= gray.red() < 170
}

test "ozone leaves pink, and water leaves sea green" {
  pink = white.through(Haze { air: 0.5, ozone: 1.0 }).color()
  expect pink.green() < pink.blue() < pink.red()
  green = white.through(Haze { air: 0.5, water: 1.0 }).color()
  expect green.green() > green.red() and green.green() > green.blue()
}

test "even a nonsensical haze strengthens nothing" {
  amount = each(-5.0, F64.nan(), F64.infinity(), -F64.infinity())
  dim = white.through(Haze { dust: 1.0 })
  left = dim.through(Haze { air: amount })
  for band in Band.all { expect left.strength(band) <= dim.strength(band) }
}

test "no channel of the color on the screen ever rises" (light: Light, air: u8, ozone: u8) {
  before = light.color()
  after = light.through(Haze { air: F64(air) / 50.0, ozone: F64(ozone) / 50.0 }).color()
  expect after.red() <= before.red() and after.green() <= before.green()
  expect after.blue() <= before.blue()
}

// The proof that weaker light looks no brighter stops just short of this step, so try every amount.
test "more light is never a lower level on the screen, and no level is skipped" {
  set_time_limit(2m)
  var level = 0
  for amount in 0..=full {
    next = Int(screen_level(amount))
    if next == level { continue }
    expect next == level + 1
    level = next
  }

  expect screen_level(0) == 0 and level == 255
}

test "faint light shows its hue at full brightness" {
  expect Light { bands: [100; 7] }.hue() == colors.rgb(255, 255, 255)
  expect Light { bands: [0, 0, 0, 0, 0, 0, 100] }.hue() == colors.rgb(255, 0, 0)
  expect darkness.hue() == colors.rgb(0, 0, 0)
  expect white.power() == 1.0 and darkness.power() == 0.0
}
