import colors
import ./light { Haze, white }

const orange = colors.rgb(255, 128, 0)

// In Oklab, white is 1 and the gray 230 is 0.925, and 400 × 0.075 is 30.
expect likeness(colors.rgb(230, 230, 230), colors.rgb(255, 255, 255)) == 70

// Red is (0.628, 0.225, 0.126) and this orange is (0.732, 0.112, 0.148), which are 0.155 apart.
expect likeness(colors.rgb(255, 0, 0), orange) == 38

expect judge(none, orange) == Swatch { color: colors.rgb(0, 0, 0), score: 0, is_miss: true }

expect [0, 84, 85, 92, 93, 97, 98, 100].map(score => stars_for(Score(score)))
  == [0, 0, 1, 1, 2, 2, 3, 3]

test "a color matches itself, and the order of two colors doesn't matter" (a: [u8; 3], b: [u8; 3]) {
  (one, other) = (colors.rgb(a[0], a[1], a[2]), colors.rgb(b[0], b[1], b[2]))
  expect likeness(one, one) == 100
  expect likeness(one, other) == likeness(other, one)
}

test "the score climbs as the light nears the target, and falls as it passes it" {
  target = white.through(Haze { air: 4.0 }).color()
  scores = List.filled_by(9, air => judge(white.through(Haze { air: F64(air) }), target).score)
  for air in 0..4 { expect scores[air] < scores[air + 1] }
  for air in 4..8 { expect scores[air] > scores[air + 1] }
}
