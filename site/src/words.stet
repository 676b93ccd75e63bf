// What the painter says.
import ./rules/advice { Advice, advise }
import ./rules/flight { Ending, Flight }
import ./rules/judge { stars_for }
import ./rules/rounds { Round }
import ./rules/sketchbook { Attempt }
import ./rules/studies { Feature, features_met }
import ./rules/subject { Subject }

pub fn request(subject: Subject) -> Text {
  match subject {
    :round(round) => round_request(round)
    :study(study) => study_request(features_met(study))
  }
}

table round_request(round: Round) -> Str {
  :honey    => "Air steals the blue from light. Send me some that has lost just a little."
  :orange   => "Now the one I came for. Skim the planet, so the air carries the light round to me."
  :ochre    => "Dust dims every color alike. Orange in the shade is just what my hills need."
  :willow   => "Water drinks the red. Skip a pulse off the lake, and I'll have my green."
  :rose     => "Ozone takes the green and spares the blue. Don't let the air undo its work."
  :ember    => "Red needs more air than any open path has. Dense air can hold light like a river."
  :moss     => "A darker green, please. One lake lies in the open, and one under the dust."
  :mulberry => "The last color before the night. You know everything in this sky by now."
}

fn study_request(met: [Feature]) -> Text {
  steps = met.map(feature => passage(feature))
  match steps {
    [] => "Clear air alone made this one. Find just how much of it."
    [only] => "I saw this one in light that had {only}."
    [.., last] =>
      "I saw this one in light that had {steps[..steps.size - 1].join(", ")} and {last}."
  }
}

table passage(feature: Feature) -> Str {
  :dust      => "sifted through dust"
  :lake      => "skipped off a lake"
  :ozone     => "crossed ozone"
  :dense_air => "ridden dense air"
}

pub fn remark(attempt: Attempt, flight: Flight) -> Text {
  // Saved light needn't be what its aim would bring, and she has something to say of any.
  claim never panics
  claim result.size > 0

  if attempt.arrival is none { return on_miss(flight.ending) }
  stars = stars_for(attempt.swatch().score)
  if stars == 3 { return "That's it exactly!" }

  advice =
    advise(flight.end().crossed, attempt.subject) else return "That aim was right. Send it again."
  opening = ["{complaint(advice)}.", "I can use that.", "Very close!"][stars]
  "{opening} {remedy(advice)}"
}

table on_miss(ending: Ending) -> Str {
  :ground => "That one hit the ground. Move the sun, and the path will swing round with it."
  :space  => "That one got away into space. Its trail shows how close it came."
  else    => "That one faded before it found me."
}

table complaint(advice: Advice) -> Str {
  :more(:air)   => "Too pale"
  :less(:air)   => "Too deep"
  :more(:dust)  => "Too bright"
  :less(:dust)  => "Too dark"
  :more(:ozone) => "Not pink enough"
  :less(:ozone) => "Too pink"
  :more(:water) => "Not green enough"
  :less(:water) => "Too green"
}

table remedy(advice: Advice) -> Str {
  :more(:air)   => "It wants a longer path through the air."
  :less(:air)   => "It wants a shorter path through the air."
  :more(:dust)  => "It wants more dust."
  :less(:dust)  => "It wants less dust."
  :more(:ozone) => "It wants more ozone."
  :less(:ozone) => "It wants less ozone."
  :more(:water) => "It wants a bounce off a lake."
  :less(:water) => "It wants to stay off the water."
}
