// The one measure by which every attempt in every round is judged.
import colors { Color }
import ./light { Light }

pub const black = colors.rgb(0, 0, 0)

pub type Score = Int where 0 <= it <= 100

// Two colors side by side can just be told apart at about 0.02, which costs 8 points.
const points_per_distance = 400.0

// The distance between two colors in Oklab, where equal steps look about equally large.
pub fn difference(one: Color, other: Color) -> F64 {
  (l1, a1, b1) = one.to_oklab()
  (l2, a2, b2) = other.to_oklab()
  ((l1 - l2).powi(2) + (a1 - a2).powi(2) + (b1 - b2).powi(2)).sqrt()
}

// This is given two colors and nothing else, so it can't favor a round or a route.
pub fn likeness(brushed: Color, target: Color) -> Score {
  (100.0 - difference(brushed, target) * points_per_distance).round().to_int_clamped(0, 100)
}

// What the painter brushes on her card after one attempt.
pub data Swatch { color: Color, score: Score, is_miss: Bool }

pub fn judge(arrival: Light?, target: Color) -> Swatch {
  claim result.is_miss == (arrival is none)
  claim if arrival is some(light) { result.color == light.color() } else { result.color == black }
  claim result.score == likeness(result.color, target)

  color = arrival.map(light => light.color()) else black
  Swatch { color, score: likeness(color, target), is_miss: arrival is none }
}

// One star is enough for the color to go into her painting.
pub const scores_for_stars: [Score; 3] = [85, 93, 98]

pub fn stars_for(score: Score) -> Int { scores_for_stars.count(needed => score >= needed) }
