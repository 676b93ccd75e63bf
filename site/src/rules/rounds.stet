// The eight colors that the painter needs, in the order that she asks for them.
import ./aim { Aim }
import ./light { Haze }
import ./setting { Setting }
import ./skies

pub table Round | title: Str {
  honey         | "Honey"
  orange        | "That orange"
  ochre         | "Ochre"
  willow        | "Willow"
  rose          | "Rose"
  ember         | "Ember"
  moss          | "Moss"
  mulberry      | "Mulberry"
}

pub fn Round.number(self) -> Int { Int(self) + 1 }
pub fn Round.setting(self) -> read Setting { settings[Int(self)] }

// They're made just once, since every score and every frame looks one up.
const settings: List<Setting> = Round.all.map(setting_for)

table setting_for(round: Round) -> Setting {
  :honey    => Setting {
    world: skies.open_sky,
    recipe: Haze { air: 1.61 },
    solution: Aim { sun: 320, tilt: 290 },
  }
  :orange   => Setting {
    world: skies.long_way_round,
    recipe: Haze { air: 4.55 },
    solution: Aim { sun: 243, tilt: 396 },
  }
  :ochre    => Setting {
    world: skies.dust_storm,
    recipe: Haze { air: 2.41, dust: 0.83 },
    solution: Aim { sun: 85, tilt: -400 },
  }
  :willow   => Setting {
    world: skies.lakeside,
    recipe: Haze { air: 2.68, water: 1.1 },
    solution: Aim { sun: 325, tilt: 236 },
  }
  :rose     => Setting {
    world: skies.ozone_veil,
    recipe: Haze { air: 0.935, ozone: 1.365 },
    solution: Aim { sun: 26, tilt: -328 },
  }
  :ember    => Setting {
    world: skies.river_of_air,
    recipe: Haze { air: 12.7 },
    solution: Aim { sun: 141, tilt: 420 },
  }
  :moss     => Setting {
    world: skies.two_lakes,
    recipe: Haze { air: 3.13, dust: 0.77, water: 1.1 },
    solution: Aim { sun: 54, tilt: -290 },
  }
  :mulberry => Setting {
    world: skies.last_light,
    recipe: Haze { air: 1.52, dust: 0.73, ozone: 2.75 },
    solution: Aim { sun: 268, tilt: 420 },
  }
}
