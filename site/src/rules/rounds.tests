import ./aim { Aim }
import ./flight { fly }
import ./judge { judge, stars_for }
import ./light { white }
import ./subject { Subject }

fn score(round: Round, aim: Aim) -> Int {
  judge(fly(round.setting().world, aim).arrival(), Subject.round(round).target()).score
}

test "every color can be matched exactly" {
  round = Round.all[each(0..8)]
  expect score(round, round.setting().solution) == 100
}

test "a slightly unsteady hand still earns a star" {
  round = Round.all[each(0..8)]
  expect stars_for(
    score(round, round.setting().solution.nudged(sun: each(-1, 1), tilt: each(-2, 2)))
  ) >= 1
}

test "no round is won by its opening aim, or by a miss" {
  round = Round.all[each(0..8)]
  expect stars_for(score(round, Subject.round(round).opening_aim())) == 0
  expect judge(none, Subject.round(round).target()).score == 0
}

test "any aim in any round ends properly" (round: Round, aim: Aim) {
  flight = fly(round.setting().world, aim)
  expect flight.path.all(pulse => pulse.position.length().is_finite())
  expect flight.path[..flight.path.size - 1].all(
    pulse => not round.setting().world.is_underground(pulse.position)
  )
}

// A long step could carry a pulse across her reach or through a hill, and no claim would see it.
test "a pulse neither jumps nor stalls, even where it bounces" (round: Round, aim: Aim) {
  for tried in [aim, round.setting().solution] {
    path = fly(round.setting().world, tried).path
    for i in 1..path.size {
      expect 0.0 < path[i].position.distance_to(path[i - 1].position) < 2.01
      expect path[i].heading.length().is_near(1.0, 1e-9)
    }
  }
}

test "the haze that a pulse has crossed accounts for all that it lost" (round: Round, aim: Aim) {
  for tried in [aim, round.setting().solution] {
    end = fly(round.setting().world, tried).end()
    at_once = white.through(end.crossed)

    // Each step rounds a band by at most one and a half parts in ten million.
    for i in 0..7 { expect (at_once.bands[i] - end.light.bands[i]).abs() <= 2000 }
  }
}
