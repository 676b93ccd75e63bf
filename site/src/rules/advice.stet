// What the painter makes of a swatch. This only words her remark, and has no part in the score.
import ./judge { Score, difference, likeness }
import ./light { Haze, white }
import ./subject { Subject }

pub type Medium = air | dust | ozone | water

pub type Advice = more(Medium) | less(Medium)

// She names the medium that can raise the score most. Two mistakes can make up for each other, so
// that mending neither helps alone, and then she names the worse. It's none if nothing is wrong.
pub fn advise(crossed: Haze, subject: Subject) -> Advice? {
  // She asks only for more of what the pulse was short of, or for less of what it had too much of.
  claim match result {
    some(:more(medium)) => has_less(medium, crossed, subject.recipe())
    some(:less(medium)) => has_less(medium, subject.recipe(), crossed)
    none => every medium: Medium {
      not has_less(medium, crossed, subject.recipe())
        and not has_less(medium, subject.recipe(), crossed)
    }
  }

  hers = subject.recipe()
  wrong = Medium.all.filter(it => it.advice(crossed, hers) is not none)
  medium = try wrong.max_by(it => (it.best_score(crossed, subject), it.fault(crossed, subject)))
  medium.advice(crossed, hers)
}

// The best that the pulse can score as this medium alone goes from what it had to what hers has.
fn Medium.best_score(self, crossed: Haze, subject: Subject) -> Score {
  change = @copied(subject.recipe(), crossed) - crossed

  // There's no such thing as part of a bounce.
  steps = if self == :water { 1 } else { 20 }
  var best: Score = 0
  for step in 0..=steps {
    light = white.through(crossed + change * (F64(step) / F64(steps)))
    best = max(best, likeness(light.color(), subject.target()))
  }

  best
}

// How far the pulse would be from her color if this medium were its only mistake.
fn Medium.fault(self, crossed: Haze, subject: Subject) -> F64 {
  difference(white.through(@copied(crossed, subject.recipe())).color(), subject.target())
}

fn Medium.advice(self, crossed: Haze, hers: Haze) -> Advice? {
  if @amount_in(crossed) < @amount_in(hers) { return :more(self) }
  if @amount_in(hers) < @amount_in(crossed) { return :less(self) }
  none
}

// This doesn't use `amount_in`, so that one slip can't change both the code and its claim.
spec fn has_less(medium: Medium, one: Haze, other: Haze) -> Bool {
  match medium {
    :air => one.air < other.air
    :dust => one.dust < other.dust
    :ozone => one.ozone < other.ozone
    :water => one.water < other.water
  }
}

fn Medium.amount_in(self, haze: Haze) -> F64 {
  match self {
    :air => haze.air
    :dust => haze.dust
    :ozone => haze.ozone
    :water => haze.water
  }
}

// The haze `into`, but with as much of this medium as `from` has.
fn Medium.copied(self, from: Haze, into: Haze) -> Haze {
  match self {
    :air => Haze { ..into, air: from.air }
    :dust => Haze { ..into, dust: from.dust }
    :ozone => Haze { ..into, ozone: from.ozone }
    :water => Haze { ..into, water: from.water }
  }
}
