// There are only a hundred studies, so these try each rule on all of them.
import codec
import colors { Color }
import sha256
import ./aim { Aim }
import ./flight { fly }
import ./judge { judge, likeness }
import ./light { white }
import ./vector { turn_between }
import ./world { Arc, World, painter_reach }

fn color_of(study: Study) -> Color { white.through(setting_of(study).recipe).color() }

fn score(study: Study, aim: Aim) -> Int {
  judge(fly(setting_of(study).world, aim).arrival(), color_of(study)).score
}

test "her color is just what her aim brings, and any tilt within a degree earns a star" {
  study = each(all_studies)
  aim = setting_of(study).solution
  expect fly(setting_of(study).world, aim).arrival()?.color() == color_of(study)
  expect score(study, aim) == 100
  for tenths in -10..=10 { expect score(study, aim.nudged(tilt: i16(tenths))) >= 85 }
}

test "the opening aim earns no star, a miss scores nothing, and a wide shot meets nothing" {
  study = each(all_studies)
  expect score(study, Aim { sun: 310, tilt: 0 }) < 85
  expect judge(none, color_of(study)).score == 0
  wide = fly(setting_of(study).world, Aim { sun: 310, tilt: 600 })
  expect wide.ending == :space and wide.end().light == white
}

test "no two studies are alike, and none is near the next" {
  study = each(all_studies)
  for other in all_studies[..study - 1] {
    expect likeness(color_of(study), color_of(other)) < 93
    expect setting_of(study).world != setting_of(other).world
    expect setting_of(study).solution != setting_of(other).solution
  }

  expect likeness(color_of(study), color_of(Study(study % 100 + 1))) < 85
}

// This flies the aim again in a sky without the feature, so it owes nothing to `work_out`.
fn is_touched_by(feature: Feature, world: World, aim: Aim) -> Bool {
  without = match feature {
    :dust => World { ..world, dust_clouds: [] }
    :lake => World { ..world, lakes: [] }
    :ozone => World { ..world, ozone_veils: [] }
    :dense_air => World { ..world, dense_layers: [] }
  }

  fly(without, aim).path != fly(world, aim).path
}

test "a study's light meets just the features that are listed, and each is in 20 studies" {
  feature = each(Feature.all)
  for study in all_studies {
    one = setting_of(study)
    expect features_met(study).has(feature) == is_touched_by(feature, one.world, one.solution)
  }

  expect all_studies.count(study => features_met(study).has(feature)) >= 20
}

test "hills and lakes keep apart, and no cloud hides another or the painter" {
  world = setting_of(each(all_studies)).world
  ground: List<Arc> = world.hills.map(hill => hill.arc) + world.lakes
  for i, arc in ground {
    for other in ground[..i] {
      expect turn_between(arc.bearing, other.bearing).abs() > arc.spread + other.spread
    }
  }

  expect not world.is_lake(world.painter_bearing)
  for i, cloud in world.dust_clouds {
    expect cloud.center().distance_to(world.painter()) > cloud.radius + painter_reach
    for other in world.dust_clouds[..i] {
      expect cloud.center().distance_to(other.center()) >= cloud.radius + other.radius
    }
  }
}

fn measurements(world: World) -> Text {
  var numbers: List<F64> = [world.painter_bearing]
  for hill in world.hills {
    numbers.extend([hill.arc.bearing, hill.arc.spread, hill.height])
  }

  for lake in world.lakes { numbers.extend([lake.bearing, lake.spread]) }
  for one in world.dense_layers + world.ozone_veils {
    numbers.extend([one.arc.bearing, one.arc.spread, one.altitude, one.half_depth, one.density])
  }

  for one in world.dust_clouds {
    numbers.extend([one.bearing, one.altitude, one.radius, one.density])
  }

  numbers.map(number => number.to_fixed(3)).join(" ")
}

// If this fails, people's links and swatches have changed their meaning, so mend the code.
test "each number still means the sky and the color that it was released with" {
  lines = all_studies.map(study => "{measurements(setting_of(study).world)} {color_of(study)}")
  expect codec.hex(sha256.sha256(lines.join("\n"))).first_bytes(16) == "3c7091ba0a7e4115"
}
