// The words that name things in the sky, and where each of them goes.
import ../rules/vector { Vector, polar }
import ../rules/world { World, orbit_radius, planet_radius }
import ./camera { Camera }

// The words are centered on `at`.
pub data Label { words: Text, at: Vector, style: Text }

pub fn labels_in(world: World) -> List<Label> {
  dense = world.dense_layers.map(layer => Label {
    words: "dense air",
    at: layer.place(0.0, 0.0),
    style: "#d6f0ff",
  })

  ozone = world.ozone_veils.map(veil => Label {
    words: "ozone",
    at: veil.place(-0.5, 0.0),
    style: "#f8dcff",
  })

  dust =
    world.dust_clouds.map(cloud => Label { words: "dust", at: cloud.center(), style: "#fbe9d0" })
  lakes = world.lakes.map(lake => Label {
    words: "lake",
    at: polar(lake.bearing, planet_radius - 50.0),
    style: "#d9fbff",
  })

  dense + ozone + dust + lakes
}

// The words go beside the place and a little inside the orbit, clear of the dots and the edges.
pub fn label_on_orbit(words: Str, place: Vector) -> Label {
  Label { words, at: polar(place.bearing() - 12.0, orbit_radius - 28.0), style: "#ffe9c4" }
}

// In the world's units. Words keep a size that can be read, however small the world is drawn.
pub fn font_size(camera: Camera) -> F64 { max(19.0, 12.0 / camera.scale()) }
