// The eight colors that the painter needs, in the order that she asks for them.
import ./aim { Aim }
import ./light { Haze }
import ./skies
import ./world { World }

pub table Round | title: Str    | world: World {
  honey         | "Honey"       | skies.open_sky
  orange        | "That orange" | skies.long_way_round
  ochre         | "Ochre"       | skies.dust_storm
  willow        | "Willow"      | skies.lakeside
  rose          | "Rose"        | skies.ozone_veil
  ember         | "Ember"       | skies.river_of_air
  moss          | "Moss"        | skies.two_lakes
  mulberry      | "Mulberry"    | skies.last_light
}

pub fn Round.number(self) -> Int { Int(self) + 1 }

// She mixes each color from her memory of some sunlight, which had come through this much haze.
pub table recipe(round: Round) -> Haze {
  :honey    => Haze { air: 1.61 }
  :orange   => Haze { air: 4.55 }
  :ochre    => Haze { air: 2.41, dust: 0.83 }
  :willow   => Haze { air: 2.68, water: 1.1 }
  :rose     => Haze { air: 0.935, ozone: 1.365 }
  :ember    => Haze { air: 12.7 }
  :moss     => Haze { air: 3.13, dust: 0.77, water: 1.1 }
  :mulberry => Haze { air: 1.52, dust: 0.73, ozone: 2.75 }
}

// One aim that brings her the color, though there are always others.
pub table solution(round: Round) -> Aim {
  :honey    => Aim { sun: 320, tilt: 290 }
  :orange   => Aim { sun: 243, tilt: 396 }
  :ochre    => Aim { sun: 85, tilt: -400 }
  :willow   => Aim { sun: 325, tilt: 236 }
  :rose     => Aim { sun: 26, tilt: -328 }
  :ember    => Aim { sun: 141, tilt: 420 }
  :moss     => Aim { sun: 54, tilt: -290 }
  :mulberry => Aim { sun: 268, tilt: 420 }
}
