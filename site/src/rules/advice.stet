// What the painter makes of a swatch. This only words her remark, and has no part in the score.
import ./judge { difference }
import ./light { Haze, Light }
import ./rounds { Round, recipe }

// A dose is a small amount of the medium.
pub table Medium | dose: Haze {
  air            | Haze { air: 0.2 }
  dust           | Haze { dust: 0.05 }
  ozone          | Haze { ozone: 0.06 }
  water          | Haze { water: 0.05 }
}

pub type Advice = more(Medium) | less(Medium)

// The one change that would bring the light closest to hers, of those that lead toward her recipe.
// By its color alone, a pulse can seem to want more of something that it has had too much of.
// Light can't be given back what it has lost, so "less" is tried by adding to her color instead.
pub fn advise(arrived: Light, crossed: Haze, round: Round) -> Advice {
  // She never asks for more of what the pulse had enough of, or for less of what it was short of.
  claim match result {
    :more(medium) => is_short_of(medium, crossed, recipe(round))
    :less(medium) => not is_short_of(medium, crossed, recipe(round))
  }

  (hers, mixed) = (recipe(round), round.mixed())
  var best: Advice = if crossed.air < hers.air { :more(:air) } else { :less(:air) }
  var least = F64.infinity()
  for medium in Medium.all {
    (had, wanted) = (medium.amount_in(crossed), medium.amount_in(hers))
    if had == wanted { continue }
    (advice, gap) = if had < wanted {
      (Advice.more(medium), nearest(arrived, medium, mixed))
    } else {
      (Advice.less(medium), nearest(mixed, medium, arrived))
    }

    if gap < least { (best, least) = (advice, gap) }
  }

  best
}

// This doesn't use `amount_in`, so that one slip can't change both the code and its claim.
spec fn is_short_of(medium: Medium, crossed: Haze, hers: Haze) -> Bool {
  match medium {
    :air => crossed.air < hers.air
    :dust => crossed.dust < hers.dust
    :ozone => crossed.ozone < hers.ozone
    :water => crossed.water < hers.water
  }
}

fn Medium.amount_in(self, haze: Haze) -> F64 {
  match self {
    :air => haze.air
    :dust => haze.dust
    :ozone => haze.ozone
    :water => haze.water
  }
}

// How near `light` can be brought to `goal` by passing it through some of the medium.
fn nearest(light: Light, medium: Medium, goal: Light) -> F64 {
  var least = F64.infinity()
  for doses in 1..=60 {
    least = min(least, difference(light.through(medium.dose * F64(doses)).color(), goal.color()))
  }

  least
}
