// The state of play, and everything that the player can do to it.
import ./rules/rounds { Round, opening_aim }

pub var round = Round.honey
pub var aim = opening_aim(:honey)

pub fn open_round(next: Round) {
  @round = next
  @aim = opening_aim(next)
}
