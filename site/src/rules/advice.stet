// What the painter makes of a swatch. This only words her remark, and has no part in the score.
import ./judge { difference }
import ./light { Haze, Light }
import ./world { World }

// A dose is a small amount of the medium.
pub table Medium | dose: Haze {
  air            | Haze { air: 0.2 }
  dust           | Haze { dust: 0.05 }
  ozone          | Haze { ozone: 0.06 }
  water          | Haze { water: 0.05 }
}

pub type Advice = more(Medium) | less(Medium)

// The one change that would bring the light closest to hers. Light can't be given back what it has
// lost, so "less" is tried by adding the medium to her color instead.
pub fn advise(arrived: Light, mixed: Light, world: World) -> Advice {
  var best = Advice.more(:air), least = F64.infinity()
  for medium in Medium.all.filter(medium => is_in(world, medium)) {
    for (advice, gap) in [
      (Advice.more(medium), nearest(arrived, medium, mixed)),
      (Advice.less(medium), nearest(mixed, medium, arrived)),
    ] {
      if gap < least { (best, least) = (advice, gap) }
    }
  }

  best
}

fn is_in(world: World, medium: Medium) -> Bool {
  match medium {
    :air => true
    :dust => not world.dust_clouds.is_empty()
    :ozone => not world.ozone_veils.is_empty()
    :water => not world.lakes.is_empty()
  }
}

// How near `light` can be brought to `goal` by passing it through some of the medium.
fn nearest(light: Light, medium: Medium, goal: Light) -> F64 {
  var least = F64.infinity()
  for doses in 1..=60 {
    least = min(least, difference(light.through(medium.dose * F64(doses)).color(), goal.color()))
  }

  least
}
