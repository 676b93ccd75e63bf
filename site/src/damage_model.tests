// Either save can be damaged at any moment. Whatever has happened, both tabs have to show just the
// attempts that can be read from the newest save there is, and say so if that's not all of them.
import json
import random
import test_tabs { BrowserTab, TabStorageArea }
import ./helpers {
  attempt, notices, old_area, open_game, readings, save_area, start_over, store_save, swatches,
  title,
}
import ./rules/aim { Aim, Tilt }
import ./rules/flight { fly }
import ./rules/sketchbook { Attempt }
import ./rules/subject { Subject }

with test_tabs

const honey = Subject.round(:honey)
const study = Subject.study(3)

type Move = send | send_in_study | start_over | reload | spoil_attempt | cut_short

// An entry is none once it has been spoiled.
data Save { entries: List<Attempt?> = [], is_cut: Bool = false }

const spoiled: List<Text> = [
  `{"round":"teal","aim":{"sun":0,"tilt":0}}`,
  `{"round":"honey","aim":{"sun":360,"tilt":0}}`,
  `{"round":"honey","aim":{"sun":0,"tilt":0},"arrival":{"bands":[1,2,3]}}`,
  `null`,
]

fn Save.text(self, edit rng: random.Rng) -> Text {
  entries = @entries.map(entry => if entry is some(it) {
    json.encode(it)
  } else {
    spoiled[rng.below(spoiled.size)]
  })

  whole = `{"attempts":[` + entries.join(",") + `]}`
  if @is_cut { whole.first_bytes(rng.below(whole.size)) } else { whole }
}

fn Save.readable(self) -> List<Attempt> {
  if @is_cut { [] } else { @entries.filter_map(it => it) }
}

fn Save.notices(self) -> List<Text> {
  lost = @entries.count(entry => entry is none)
  if lost == 0 and not @is_cut { return [] }
  if @readable().is_empty() {
    return ["Your saved swatches couldn't be read, so this painting starts afresh."]
  }

  [
    "{lost} saved {if lost == 1 { "swatch" } else { "swatches" }} couldn't be read. The rest are here.",
  ]
}

// `save` is the newest, and `area` is where it is. The one in the old area stays there for good.
type Model {
  tabs: List<BrowserTab>,
  save: Save = Save {},
  area: TabStorageArea = old_area,
  pulses_sent: Int = 0,
}

// No two pulses have the same aim, so none can pass for another.
fn Model.next_attempt(edit self, subject: Subject) -> Attempt {
  @pulses_sent += 1
  aim = Aim { sun: 335, tilt: Tilt(250 + @pulses_sent * 4) }
  Attempt { subject, aim, arrival: fly(subject.world(), aim).arrival() }
}

fn go_to(tab: BrowserTab, subject: Subject) {
  if subject == honey { tab.click("Round 1: Honey") } else { tab.visit("/#{subject}") }
}

fn Model.make(edit self, move: Move, edit rng: random.Rng) {
  tab = @tabs[rng.below(@tabs.size)]
  match move {
    :send | :send_in_study => {
      sent = @next_attempt(if move == :send { honey } else { study })
      go_to(tab, sent.subject)
      attempt(tab, sent.aim.sun_from_top(), sent.aim.tilt)
      (@save, @area) =
        (Save { entries: (@save.readable() + [sent]).map(it => some(it)) }, save_area)
    }
    :start_over => {
      start_over(tab)
      kept = @save.readable().filter(it => it.subject == study)
      (@save, @area) = (Save { entries: kept.map(it => some(it)) }, save_area)
    }
    :reload => {
      go_to(tab, honey)
      tab.reload()
      expect title(tab).starts_with((@save.readable().last()?.subject else honey).title())
      tilt = @save.readable().last()?.aim.tilt else 300
      expect readings(tab) == ["-25°", "{tilt / 10}.{tilt % 10}°"]
    }
    :spoil_attempt => {
      if @save.entries.is_empty() { return }
      @save.entries[rng.below(@save.entries.size)] = none
      @store_and_reload(edit rng)
    }
    :cut_short => {
      @save.is_cut = true
      @store_and_reload(edit rng)
    }
  }
}

fn Model.store_and_reload(self, edit rng: random.Rng) {
  store_save(@tabs[0], @save.text(edit rng), area: @area)
  for tab in @tabs { tab.reload() }
}

fn Model.expect_shown(self) {
  for tab in @tabs {
    here = if title(tab) == "Study 3" { study } else { honey }
    scores: List<Text> = @save.readable()
      .filter(it => it.subject == here)
      .map(it => if it.arrival is none { "miss" } else { "{it.swatch().score}" })

    expect swatches(tab) == scores
    expect notices(tab) == @save.notices()
  }
}

test "whatever is damaged, the page shows all that's left and no more, and says what's missing" {
  set_time_limit(5m)
  var rng = random.new(each(1, 2, 3)), model = Model { tabs: [open_game(), open_game()] }
  for subject in [honey, honey, study, honey, honey, study, honey] {
    model.save.entries.push(model.next_attempt(subject))
  }

  model.store_and_reload(edit rng)
  model.expect_shown()

  // Sends come oftenest, so that there's something to lose.
  moves: List<Move> = Move.all + [:send, :send, :spoil_attempt]
  for _ in 0..23 {
    model.make(moves[rng.below(moves.size)], edit rng)
    model.expect_shown()
  }
}
