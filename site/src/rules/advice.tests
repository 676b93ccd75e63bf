import ./aim { Aim, max_tilt }
import ./flight { fly }
import ./judge { judge, stars_for }
import ./light { Haze, Light, white }
import ./rounds { Round }
import ./studies { all_studies }
import ./subject { Subject }
import ./world { World }

fn advice_for(round: Round, haze: Haze) -> Advice {
  advise(haze, :round(round)) else panic("no advice")
}

expect advice_for(:orange, Haze { air: 1.0 }) == :more(:air)
expect advice_for(:orange, Haze { air: 4.3 }) == :more(:air)
expect advice_for(:orange, Haze { air: 4.8 }) == :less(:air)
expect advice_for(:ochre, Haze { air: 2.4 }) == :more(:dust)
expect advice_for(:ochre, Haze { air: 2.4, dust: 1.2 }) == :less(:dust)
expect advice_for(:willow, Haze { air: 2.7 }) == :more(:water)
expect advice_for(:rose, Haze { air: 0.9 }) == :more(:ozone)
expect advice_for(:rose, Haze { air: 0.9, ozone: 2.0 }) == :less(:ozone)
expect advice_for(:mulberry, Haze { air: 1.5, dust: 0.7, ozone: 2.7, water: 1.1 }) == :less(:water)

expect advise(Round.moss.setting().recipe, :round(:moss)) is none

// The extra air makes up for the missing dust, so neither is worth mending alone.
expect advice_for(:ochre, Haze { air: 3.9, dust: 0.58, ozone: 0.001 }) == :more(:dust)

test "she never asks for something that isn't in her sky" (air: F64) {
  advice = advise(Haze { air }, :round(:honey))
  expect (advice == some(:more(:air))) == (air < 1.61)
  expect (advice == some(:less(:air))) == (air > 1.61)
  expect advice is none | some(:more(:air)) | some(:less(:air))
}

// A hit that falls short of three stars, and what she says of it.
data Remark { aim: Aim, arrived: Light, crossed: Haze, advice: Advice }

// Only about one aim in sixteen is a hit, so this sweeps the sky in place of drawing aims at
// random. There are many studies, so theirs is a coarser sweep.
fn remarks_in(subject: Subject) -> List<Remark> {
  (sun_step, tilt_step, least) = if subject is :round(_) { (6, 12, 200) } else { (12, 24, 30) }
  world = subject.world()
  var remarks = List<Remark>()
  for sun in 0..360 by sun_step {
    for tilt in -max_tilt..=max_tilt by tilt_step {
      aim = Aim { sun, tilt }
      flight = fly(world, aim)
      arrived = flight.arrival() else continue
      if stars_for(judge(arrived, subject.target()).score) == 3 { continue }
      crossed = flight.end().crossed
      remarks.push(Remark {
        aim,
        arrived,
        crossed,
        advice: advise(crossed, subject) else panic("no advice"),
      })
    }
  }

  expect remarks.size > least
  remarks
}

fn subjects() -> List<Subject> {
  Round.all.map(round => Subject.round(round)) + all_studies.map(study => Subject.study(study))
}

// This flies the aim again in a sky without the medium, so it owes nothing to `crossed`.
fn is_touched_by(medium: Medium, world: World, aim: Aim) -> Bool {
  without = match medium {
    :air => return true
    :dust => World { ..world, dust_clouds: [] }
    :ozone => World { ..world, ozone_veils: [] }
    :water => World { ..world, lakes: [] }
  }

  fly(without, aim).arrival() != fly(world, aim).arrival()
}

test "on flights that can happen, she never sends the player the wrong way" {
  set_time_limit(2m)
  subject = each(subjects())
  world = subject.world()
  for remark in remarks_in(subject) {
    has_met = Medium.all.filter(medium => is_touched_by(medium, world, remark.aim))
    match remark.advice {
      :more(medium) => expect is_touched_by(medium, world, subject.solution())
      :less(medium) => expect has_met.has(medium)
    }

    // Her words for these two are "a bounce off a lake" and "stay off the water".
    if remark.advice == :more(:water) { expect not has_met.has(:water) }
    if remark.advice == :less(:water) {
      expect not is_touched_by(:water, world, subject.solution())
    }

    // Where there's only air, it's too pale exactly when it has more green left than hers.
    if subject is :round(:honey | :orange | :ember) {
      is_pale = remark.arrived.strength(:green) > subject.mixed().strength(:green)
      expect remark.advice == if is_pale { Advice.more(:air) } else { Advice.less(:air) }
    }
  }
}

// The most points that a player could gain by changing just this medium, as far as hers at most.
fn points_to_gain(medium: Medium, crossed: Haze, subject: Subject) -> Int {
  lacking = subject.recipe() - crossed
  scores = List.filled_by(11, tenths => {
    part = F64(tenths) / 10.0
    change = match medium {
      :air => Haze { air: lacking.air * part }
      :dust => Haze { dust: lacking.dust * part }
      :ozone => Haze { ozone: lacking.ozone * part }
      :water => Haze { water: lacking.water * part.floor() }
    }

    judge(white.through(crossed + change), subject.target()).score
  })

  (scores.max() else panic("no scores")) - scores[0]
}

test "on flights that can happen, her advice raises the score if any one change would" {
  set_time_limit(2m)
  subject = each(subjects())
  for remark in remarks_in(subject) {
    named = match remark.advice {
      :more(medium) | :less(medium) => medium
    }

    if Medium.all.any(medium => points_to_gain(medium, remark.crossed, subject) > 1) {
      expect points_to_gain(named, remark.crossed, subject) > 0
    }
  }
}
