// The hundred single colors that she goes on to, each with a sky of its own.
import ./aim { Aim, SunBearing, Tilt }
import ./flight { fly }
import ./setting { Setting }
import ./skies

pub const study_count = 100

pub type Study = Int where 1 <= it <= study_count

pub const all_studies: List<Study> = List.filled_by(study_count, i => Study(i + 1))

// The things that her request can name.
pub type Feature = dust | lake | ozone | dense_air

// `met` has the features that the light of her own aim meets, in the order that it meets them.
data WorkedOut { setting: Setting, met: List<Feature> }

pub fn setting_of(study: Study) -> read Setting { worked_out[study - 1].setting }
pub fn features_met(study: Study) -> [Feature] { worked_out[study - 1].met }

// These are worked out as the page is built, so every browser has the same ones.
const worked_out: List<WorkedOut> =
  picks.map(((seed, sun, tilt)) => work_out(seed, Aim { sun, tilt }))

fn work_out(seed: Int, solution: Aim) -> WorkedOut {
  world = skies.from_seed(seed)
  flight = fly(world, solution)
  var met = List<Feature>()
  for pulse in flight.path {
    for feature in Feature.all {
      is_met = match feature {
        :dust => pulse.crossed.dust > 0.0
        :lake => pulse.crossed.water > 0.0
        :ozone => pulse.crossed.ozone > 0.0
        :dense_air => world.dense_layers.any(layer => layer.density_at(pulse.position) > 0.0)
      }

      if is_met and not met.has(feature) { met.push(feature) }
    }
  }

  WorkedOut { setting: Setting { world, recipe: flight.end().crossed, solution }, met }
}

// Each study's seed, and the sun and tilt of its solution. A search picked them to pass the tests,
// and to run roughly from easy to hard. Links and saves rely on them, so they mustn't change.
const picks: [(Int, SunBearing, Tilt); study_count] = [
  (4913, 48, -389), (2057, 352, 123), (1667, 342, 377), (1727, 2, -331), (6307, 87, -359),
  (5574, 274, 318), (11808, 123, -380), (1813, 43, -313), (9449, 239, 383), (7378, 313, 178),
  (11602, 22, -326), (8792, 47, -360), (2502, 157, -386), (11183, 103, -403), (3818, 183, -394),
  (8168, 263, 384), (11683, 188, -399), (7289, 354, -369), (10516, 266, 280), (11525, 160, -409),
  (4110, 10, -246), (63513, 38, -245), (12113, 43, -345), (4881, 211, 379), (5251, 81, -407),
  (11954, 164, 386), (3892, 82, -356), (4039, 34, -299), (10525, 235, -405), (1660, 245, 420),
  (441, 231, 407), (3094, 324, 390), (12664, 229, 376), (12055, 185, -423), (2779, 299, 401),
  (5148, 338, 372), (4687, 352, -327), (8558, 268, 346), (8170, 25, 222), (2231, 236, 345),
  (11748, 243, 324), (7036, 351, 388), (2004, 334, 184), (1840, 65, -380), (7001, 336, 347),
  (12184, 259, 396), (2160, 275, 400), (5291, 306, 373), (6128, 18, -412), (8617, 317, 287),
  (5505, 90, -381), (97915, 260, 333), (2449, 49, -413), (67115, 265, 317), (3155, 315, 413),
  (585, 130, -357), (10674, 284, 298), (93407, 257, 277), (2885, 75, -381), (103424, 49, -276),
  (6831, 46, -327), (2100, 115, -420), (24492, 162, -376), (62122, 267, 302), (5765, 240, 407),
  (12897, 142, 415), (92171, 61, -243), (10519, 329, 273), (9515, 225, 349), (43284, 274, 296),
  (97160, 60, -280), (9134, 239, 314), (3981, 131, -401), (9689, 119, -337), (12902, 312, 366),
  (6635, 215, -383), (59725, 115, -285), (175, 250, 365), (29494, 34, -250), (8133, 18, -361),
  (30382, 82, -266), (5590, 240, 330), (7217, 32, -273), (8405, 185, -373), (50830, 260, 298),
  (6811, 136, -415), (10834, 224, 406), (5664, 99, -388), (2091, 71, -415), (11865, 60, -405),
  (2367, 242, 261), (1913, 203, -401), (8495, 155, -415), (3580, 215, 412), (12124, 109, 408),
  (3292, 272, 388), (8088, 268, 416), (10016, 166, -372), (1513, 248, -409), (10467, 152, -391),
]
