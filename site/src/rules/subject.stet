// What she's painting, which is one of the painting's rounds or a study. Both play alike.
import colors { Color }
import ./aim { Aim }
import ./light { Haze, Light, white }
import ./rounds { Round }
import ./setting { Setting }
import ./studies { Study, setting_of }
import ./world { World }

pub type Subject = round(Round) | study(Study)

pub const study_prefix = "study-"

// A save and an address name it in the same way, as "honey" or "study-17".
pub Subject is Shown {
  fn text(self) -> Text {
    match self {
      :round(round) => round.name
      :study(study) => "{study_prefix}{study}"
    }
  }
}

pub Subject is FromText {
  fn read(text: Str) -> Subject? {
    if Round.from_name(text) is some(round) { return :round(round) }
    :study(try study_named(text))
  }
}

pub fn study_named(name: Str) -> Study? {
  // A study has just one name, so "study-07" is nobody's.
  claim if result is some(study) { name == "study-{study}" }

  study = try Study.of(try (try name.strip_prefix(study_prefix)).to_int())
  if name == "{study_prefix}{study}" { study } else { none }
}

pub fn Subject.title(self) -> Text {
  match self {
    :round(round) => round.title
    :study(study) => "Study {study}"
  }
}

pub fn Subject.number(self) -> Int {
  match self {
    :round(round) => round.number()
    :study(study) => study
  }
}

fn Subject.setting(self) -> read Setting {
  match self {
    :round(round) => round.setting()
    :study(study) => setting_of(study)
  }
}

pub fn Subject.world(self) -> World { @setting().world }
pub fn Subject.recipe(self) -> Haze { @setting().recipe }
pub fn Subject.solution(self) -> Aim { @setting().solution }
pub fn Subject.mixed(self) -> Light { white.through(@recipe()) }
pub fn Subject.target(self) -> Color { @mixed().color() }

// Where the sun stands when it's first opened.
pub table Subject.opening_aim(self) -> Aim {
  :round(:honey) => Aim { sun: 335, tilt: 300 }
  else           => Aim { sun: 310, tilt: 0 }
}
