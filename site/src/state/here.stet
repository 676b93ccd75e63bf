// The round or the study that's open, and the aim. `Place.after` says where each move leads.
import ../rules/aim { Aim }
import ../rules/place { Move, Place }
import ./address
import ./saved

var opening_place = Place.on_opening(address.opened_by, saved.book)

// These are apart, so that aiming doesn't disturb what depends on the subject alone.
pub var subject = @opening_place.subject
pub var aim = @opening_place.aim

// Whether the page is to stay where it is when the latest save comes back.
var is_staying_put = false

// Whether the address named a study that there isn't, since the last send or move.
pub var is_link_broken = false

pub fn go(move: Move) {
  match move {
    :choice(_) | :new_painting => {
      stay_put()
      @is_link_broken = false
    }
    :new_address(link) => {
      if link != address.opened_by { stay_put() }
      @is_link_broken = link == :broken
    }
    :save_is_back(_) => if @is_staying_put { return }
  }

  next = Place { subject: @subject, aim: @aim }.after(move, saved.book)
  if next.subject != @subject { @subject = next.subject }
  @aim = next.aim
  address.show(@subject)
}

// This also runs as the page opens, to mend an address that doesn't name where it has opened.
task follow_address {
  restart on address.link

  if not address.fits(@subject) { go(:new_address(address.link)) }
}

pub fn stay_put() { @is_staying_put = true }

pub fn forget_broken_link() { @is_link_broken = false }

pub fn set_aim(next: Aim) {
  stay_put()
  @aim = next
}

pub fn nudge(sun: i16 = 0, tilt: i16 = 0) { set_aim(@aim.nudged(sun: sun, tilt: tilt)) }
