import json
import random
import test_tabs { css }
import ./helpers { attempt, choose_study, open_game, paint, percent_shown, said, store_save }
import ./rules/aim { Aim, SunBearing, Tilt }
import ./rules/flight { fly }
import ./rules/light { Haze, Light, Strength, full, white }
import ./rules/studies { Feature, all_studies, features_met }

with test_tabs

test "she asks for a color, and then says what each attempt needs" {
  tab = open_game()
  expect tab.has_text(css(".request"), "Air steals the blue") and said(tab) == ""
  attempt(tab, 15, 0)
  expect said(tab) == "Too pale. It wants a longer path through the air."
  attempt(tab, -120, 385)
  expect said(tab) == "Too deep. It wants a shorter path through the air."
  attempt(tab, -40, 304)
  expect said(tab) == "Very close! It wants a longer path through the air."
  attempt(tab, -40, 290)
  expect said(tab) == "That's it exactly!"
}

test "she says where a miss went" {
  tab = open_game()
  attempt(tab, -90, 0)
  expect said(tab).starts_with("That one hit the ground.")
  attempt(tab, -90, 600)
  expect said(tab).starts_with("That one got away into space.")
}

test "she doesn't ask for a bounce that the pulse has had, or for air that it had too much of" {
  tab = open_game()
  tab.click("Round 7: Moss")
  attempt(tab, 126, -364)
  expect said(tab) == "Too bright. It wants more dust."
  tab.click("Round 8: Mulberry")
  attempt(tab, -150, 356)
  expect said(tab) == "Not pink enough. It wants more ozone."
}

test "she names something that would help, and not what's already about right" {
  tab = open_game()

  // This has all but a hundredth of her dust, and has missed the lake.
  tab.click("Round 7: Moss")
  attempt(tab, 69, -416)
  expect said(tab) == "Not green enough. It wants a bounce off a lake."

  // This has met no ozone, so any less air would only take it further from her pink.
  tab.click("Round 5: Rose")
  attempt(tab, -131, 365)
  expect said(tab) == "Not pink enough. It wants more ozone."
}

test "she says when there's too much ozone, or a bounce that hers didn't have" {
  tab = open_game()
  tab.click("Round 5: Rose")
  attempt(tab, 45, -380)
  expect paint(tab, "arrived") == "#d96c7eff" and percent_shown(tab) == "75%"
  expect said(tab) == "Too pink. It wants less ozone."
  choose_study(tab, 9)
  attempt(tab, -105, 360)
  expect paint(tab, "arrived") == "#9a7212ff" and percent_shown(tab) == "40%"
  expect said(tab) == "Too green. It wants to stay off the water."
}

// Few aims are her own, so each light is tried at that one too.
fn pairings(subject: Subject, aim: Aim, light: Light) -> List<Attempt> {
  var attempts = List<Attempt>()
  for sent_at in [aim, subject.solution()] {
    for arrival in [none, some(light), some(subject.mixed())] {
      attempts.push(Attempt { subject, aim: sent_at, arrival })
    }
  }

  attempts
}

test "she has a remark for any light at any aim" (subject: Subject, aim: Aim, light: Light) {
  for saved in pairings(subject, aim, light) {
    expect remark(saved, fly(subject.world(), saved.aim)).size > 0
  }
}

test "at her own aim, light that earns under three stars is only asked for again" {
  subject = Subject.study(each(all_studies))
  flight = fly(subject.world(), subject.solution())
  var stars_seen = Set<Int>()
  for hundredths in 0..100 {
    light = subject.mixed().through(Haze { dust: F64(hundredths) / 100.0 })
    saved = Attempt { subject, aim: subject.solution(), arrival: light }
    stars = stars_for(saved.swatch().score)
    stars_seen.add(stars)
    expect remark(saved, flight)
      == if stars == 3 { "That's it exactly!" } else { "That aim was right. Send it again." }
  }

  expect stars_seen.size == 4
}

test "whatever a save holds, a swatch has its percent, its stars and a remark" {
  set_time_limit(120s)
  var rng = random.new(1), light = white
  tab = open_game()
  for trial in 0..10 {
    for edit band in light.bands { band = Strength(rng.below(full + 1)) }
    aim = Aim { sun: SunBearing(rng.below(360)), tilt: Tilt(rng.below(1201) - 600) }
    subject: Subject = if trial % 2 == 0 {
      :round(Round.all[rng.below(Round.all.size)])
    } else {
      :study(all_studies[rng.below(all_studies.size)])
    }

    attempts = pairings(subject, aim, light)
    store_save(tab, `{"attempts":` + json.encode(attempts) + "}")
    tab.visit("/?trial={trial}")
    for i, saved in attempts {
      tab.click(css(".swatches li:nth-child({i + 1}) button"))
      score = saved.swatch().score
      expect percent_shown(tab) == "{score}%" and said(tab) != ""
      expect tab.count(css(".score .stars > *")) == 3
      expect tab.count(css(".score .earned")) == [85, 93, 98].count(needed => score >= needed)
    }
  }
}

test "her request in a study names just what her light meets" {
  study = each(all_studies)
  names: List<(Feature, Text)> = [
    (:dust, "dust"), (:lake, "lake"), (:ozone, "ozone"), (:dense_air, "dense air"),
  ]

  for (feature, name) in names {
    expect request(:study(study)).contains(name) == features_met(study).has(feature)
  }
}

expect request(:study(1)) == "Clear air alone made this one. Find just how much of it."
expect request(:study(17)) == "I saw this one in light that had ridden dense air."

expect request(:study(85))
  == "I saw this one in light that had crossed ozone, sifted through dust and skipped off a lake."
