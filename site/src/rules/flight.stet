// A pulse's whole journey, which is worked out as it leaves the sun and then played back slowly.
import ./aim { Aim }
import ./light { Haze, Light, darkness, no_stronger, white }
import ./vector { Vector }
import ./world { World, altitude_of, orbit_radius, painter_reach, planet_radius }

pub const step_length = 2.0

// A pulse that's still going after this many steps has spread too thin to be caught.
const max_steps = 1200

// How sharply a pulse turns toward thicker air.
const refraction = 0.45

// What a pulse loses when it glances off a lake.
const splash = Haze { water: 1.1 }

pub type Ending = painter | ground | space | spent

// The pulse at one moment of its flight. `crossed` is all the haze that it has come through.
pub data Pulse { position: Vector, heading: Vector, light: Light, crossed: Haze = Haze {} }

// Other files can read a flight but can't make or change one, so every flight keeps these rules.
pub type Flight { pub readonly path: List<Pulse>, pub readonly ending: Ending }
  claim @path.size > 0 and @path[0].light == white
  // No band of color ever grows stronger along the path.
  claim never_strengthens(@path)

spec fn never_strengthens(path: [Pulse]) -> Bool {
  every later in 0..path.size {
    every earlier in 0..later { no_stronger(path[later].light, path[earlier].light) }
  }
}

pub fn Flight.end(self) -> Pulse { @path[@path.size - 1] }

// The step that a playback has reached, which stays at the last one once it's over.
pub fn Flight.step_at(self, progress: F64) -> Size {
  // It's never ahead of the playback, nor a whole step behind one that's still going.
  claim if progress >= 0.0 { F64(result) <= progress }
  claim if 0.0 <= progress < F64(@path.size) { progress < F64(result + 1) }

  progress.to_int_clamped(0, @path.size - 1)
}

// The light that the pulse has when a playback has come this far.
pub fn Flight.light_at(self, progress: F64) -> Light {
  claim if progress == 0.0 { result == white }

  // However far a last frame overshoots, a hit ends on the light that she receives.
  claim if progress >= F64(@path.size - 1) and @arrival() is some(light) { result == light }

  @path[@step_at(progress)].light
}

// The light that the painter receives, or none for a miss.
pub fn Flight.arrival(self) -> Light? {
  claim (result is none) == (@ending != :painter)
  claim if result is some(light) { light == @path[@path.size - 1].light }

  if @ending == :painter { @end().light } else { none }
}

// The light that's left behind between two steps of the path.
pub fn Flight.lost_between(self, from: Size, to: Size) -> Light {
  require from <= to < @path.size
  claim never panics
  claim every i in 0..7 {
    result.bands[i] + @path[to].light.bands[i] == @path[from].light.bands[i]
  }

  var lost = darkness
  for i in 0..7 {
    lost.bands[i] = @path[from].light.bands[i] - @path[to].light.bands[i]
  }

  lost
}

pub fn fly(world: World, aim: Aim) -> Flight {
  claim terminates
  claim leaves(result, aim.origin(), aim.heading())
  claim goes_step_by_step(world, result.path)
  claim hits_exactly_within_reach(world, result)
  claim misses_fairly(world, result)

  follow(world, aim.origin(), aim.heading())
}

fn follow(world: World, origin: Vector, heading: Vector) -> Flight {
  claim terminates
  claim leaves(result, origin, heading)
  claim goes_step_by_step(world, result.path)
  claim hits_exactly_within_reach(world, result)
  claim misses_fairly(world, result)

  var path: List<Pulse> = [Pulse { position: origin, heading, light: white }]
  for step in 0..max_steps {
    if ending_at(world, path[step].position) is some(ending) { return Flight { path, ending } }
    path.push(path[step].advanced(world))
  }

  Flight { path, ending: ending_at(world, path[max_steps].position) else :spent }
}

spec fn leaves(flight: Flight, origin: Vector, heading: Vector) -> Bool {
  identical(flight.path[0].position, origin) and identical(flight.path[0].heading, heading)
}

spec fn goes_step_by_step(world: World, path: [Pulse]) -> Bool {
  every i in 1..path.size { follows(world, path[i - 1], path[i]) }
}

spec fn follows(world: World, earlier: Pulse, later: Pulse) -> Bool {
  opaque
  identical(later, earlier.advanced(world))
}

// It's a hit exactly when the path ends within her reach, and it never passes her by.
spec fn hits_exactly_within_reach(world: World, flight: Flight) -> Bool {
  (flight.ending == :painter) == is_within_reach(world, flight.end().position)
    and every i in 0..flight.path.size - 1 { not is_within_reach(world, flight.path[i].position) }
}

// No pulse goes on through the ground, and none that's still flying is given up before its time.
spec fn misses_fairly(world: World, flight: Flight) -> Bool {
  steps = flight.path.size - 1
  has_reason = match flight.ending {
    :painter => true
    :ground => is_grounded(world, flight.end().position)
    :space => has_escaped(flight.end().position)
    :spent => steps == 1200
  }

  has_reason
    and steps <= 1200
    and every i in 0..steps { not is_grounded(world, flight.path[i].position) }
}

// This has its own arithmetic and its own number, so that one slip can't change both it and
// `is_caught`.
spec fn is_within_reach(world: World, position: Vector) -> Bool {
  opaque
  (across, down) = (world.painter().x - position.x, world.painter().y - position.y)
  (across * across + down * down).sqrt() <= 30.0
}

spec fn is_grounded(world: World, position: Vector) -> Bool {
  opaque
  world.is_underground(position)
}

spec fn has_escaped(position: Vector) -> Bool {
  opaque
  position.length() > 480.0
}

fn is_caught(world: World, position: Vector) -> Bool {
  claim result == is_within_reach(world, position)

  position.distance_to(world.painter()) <= painter_reach
}

fn ending_at(world: World, position: Vector) -> Ending? {
  claim (result == some(:painter)) == is_within_reach(world, position)
  claim match result {
    some(:painter) => true
    some(:ground) => is_grounded(world, position)
    some(:space) => has_escaped(position)
    some(:spent) => false
    none => not is_grounded(world, position)
  }

  if is_caught(world, position) { return :painter }
  if world.is_underground(position) { return :ground }
  if position.length() > orbit_radius + 40.0 { return :space }
  none
}

fn Pulse.advanced(self, world: World) -> Pulse {
  claim no_stronger(result.light, @light)

  // Sampling the air halfway along the step keeps a long curve from drifting.
  halfway = @position + @heading * (step_length / 2.0)
  heading = bent(@heading, world.thickening(halfway))
  position = halfway + heading * (step_length / 2.0)
  haze = world.haze_at(halfway) * step_length
  next = Pulse { position, heading, light: @light.through(haze), crossed: @crossed + haze }
  if world.is_underground(position) and world.is_lake(position.bearing()) {
    next.bounced()
  } else {
    next
  }
}

// Only the part of the thickening that lies across the path can turn it.
fn bent(heading: Vector, thickening: Vector) -> Vector {
  pull = thickening * (refraction * step_length)
  midway = (heading + pull / 2.0).unit()
  (heading + pull - midway * pull.along(midway)).unit()
}

// The pulse has dipped just under a lake's surface, so it becomes its own mirror image.
fn Pulse.bounced(self) -> Pulse {
  up = @position.unit()
  Pulse {
    position: up * (planet_radius - altitude_of(@position)),
    heading: @heading.reflected(up),
    light: @light.through(splash),
    crossed: @crossed + splash,
  }
}
