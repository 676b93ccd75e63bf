// The state of play, and everything that the player can do to it.
import ./rules/aim { Aim }
import ./rules/flight { fly }
import ./rules/rounds { Round, opening_aim }

pub var round = Round.honey
pub var aim = opening_aim(:honey)

// Where a pulse would go if it were sent now. The player is shown only the start of it.
pub live prospect = fly(@round.world, @aim)

pub fn open_round(next: Round) {
  @round = next
  @aim = opening_aim(next)
}

pub fn set_aim(next: Aim) { @aim = next }

pub fn nudge(sun: i16 = 0, tilt: i16 = 0) { @aim = @aim.nudged(sun: sun, tilt: tilt) }
