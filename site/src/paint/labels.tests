import ../rules/rounds { Round }
import ../rules/aim { Aim }
import ../rules/studies { all_studies, setting_of }
import ../rules/vector { Vector }
import ./camera { Camera }

// The sky on a small phone that's held upright, where the words are large beside the world.
const phone = Camera { width: 320.0, height: 320.0 }

// Half of a label's width and height. Letters are this wide, on average, in the widest serif font.
fn Label.reach(self) -> Vector {
  Vector { x: 0.3 * F64(@words.size), y: 0.55 } * font_size(phone)
}

fn Label.overlaps(self, other: Label) -> Bool {
  (gap, reach) = (other.at - @at, @reach() + other.reach())
  gap.x.abs() < reach.x and gap.y.abs() < reach.y
}

fn expect_apart(labels: [Label]) {
  for i, label in labels {
    expect labels[..i].filter(other => other.overlaps(label)) == []
  }
}

test "each thing in a sky has a label" {
  expect labels_in(Round.mulberry.setting().world).map(label => label.words)
    == ["dense air", "ozone", "dust", "dust", "lake"]
  expect labels_in(Round.honey.setting().world) == []
}

test "a round's labels don't overlap" { expect_apart(labels_in(each(Round.all).setting().world)) }

test "a study's labels keep clear of each other, of the painter, and of those on the orbit" {
  study = setting_of(each(all_studies))
  painter = Label { words: "her", at: study.world.painter(), style: "" }
  for (words, aim) in [("drag me", Aim { sun: 310, tilt: 0 }), ("her sun", study.solution)] {
    expect_apart(labels_in(study.world) + [painter, label_on_orbit(words, aim.origin())])
  }
}
