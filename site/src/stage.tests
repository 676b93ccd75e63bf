import test_tabs { BrowserTab, open_blank_tab, role, wait }
import ./helpers {
  aim_with_sliders, attempt, beam_at, choose_study, is_flying, open_game, point_at, readings, rgb,
  scenery_at, start_over, wide_shot,
}
import ./rules/vector { Vector, polar }

with test_tabs

test "the sun is drawn on its orbit" {
  tab = open_game()
  expect scenery_at(tab, polar(335.0, 440.0)) == rgb(255, 255, 255)
  expect scenery_at(tab, polar(25.0, 440.0)) != rgb(255, 255, 255)
}

test "each round draws its own world, with her color on the easel" {
  tab = open_game()
  in_the_lake = polar(318.0, 163.0)
  expect scenery_at(tab, in_the_lake) != rgb(0x4f, 0xc0, 0xd8)
  tab.click("Round 8: Mulberry")
  expect scenery_at(tab, in_the_lake) == rgb(0x4f, 0xc0, 0xd8)
  expect scenery_at(tab, Vector { x: 14.0, y: -234.0 }) == rgb(0x96, 0x32, 0x4c)
}

test "dragging the sun moves it round its orbit and keeps the tilt" {
  tab = open_game()
  point_at(tab, polar(335.0, 440.0))
  tab.pointer_down()
  point_at(tab, polar(90.0, 300.0))
  tab.pointer_up()
  point_at(tab, polar(200.0, 300.0))
  expect readings(tab) == ["90°", "30.0°"]
  expect scenery_at(tab, polar(90.0, 440.0)) == rgb(255, 255, 255)
  expect scenery_at(tab, polar(335.0, 440.0)) != rgb(255, 255, 255)
}

test "pressing the sky aims at that point, and the dots lead toward it" {
  tab = open_game()
  aim_with_sliders(tab, -90, 0)
  first_dot = Vector { x: -440.0 } + polar(45.0, 50.0)
  expect beam_at(tab, first_dot).a == 0
  point_at(tab, Vector { x: -140.0, y: -300.0 })
  tab.pointer_down()
  tab.pointer_up()
  expect readings(tab) == ["-90°", "45.0°"]
  expect beam_at(tab, first_dot) == rgb(255, 255, 255)
}

test "a second finger is ignored, and a canceled touch puts the aim back" {
  tab = open_game()
  aim_with_sliders(tab, -90, 0)
  tab.finger_down("The sky", 338.0, 178.0)
  tab.finger_down("The sky", 338.0, 700.0, finger: 2)
  tab.finger_move("The sky", 338.0, 778.0, finger: 2)
  expect readings(tab) == ["-90°", "45.0°"]
  tab.cancel_touch()
  expect readings(tab) == ["-90°", "0.0°"]
  tab.finger_down("The sky", 338.0, 778.0)
  expect readings(tab) == ["-90°", "-45.0°"]
}

test "the right button doesn't aim" {
  tab = open_game()
  tab.right_click("The sky")
  expect readings(tab) == ["-25°", "30.0°"]
}

test "the dots follow the new aim and not the last flight, and show only how it begins" {
  tab = open_game()
  attempt(tab, -90, 0)

  // This aim clears the air altogether, so its dots lie on a straight line, 12 apart.
  aim_with_sliders(tab, -90, 600)
  sun = Vector { x: -440.0 }
  expect beam_at(tab, sun + polar(30.0, 338.0)).a > 0
  expect beam_at(tab, sun + polar(30.0, 350.0)).a == 0
}

test "the ring round the painter is as wide as her reach" {
  tab = open_game()
  painter = polar(15.0, 194.0)
  expect scenery_at(tab, painter + Vector { x: 30.0, y: 1.5 }).r > 190
  expect scenery_at(tab, painter + Vector { x: 35.0, y: 1.5 }).r < 150
}

fn open_on_phone(width: Int, height: Int) -> BrowserTab {
  tab = open_blank_tab()
  tab.add_touch_screen()
  tab.resize(width, height)
  tab.visit("/#study-28")
  wait(400ms)
  aim_with_sliders(tab, 34, 0)
  tab
}

test "on a small phone, the sun can be dragged from where her hint puts it" {
  (width, height) = each((360, 640), (375, 667), (320, 568))
  tab = open_on_phone(width, height)
  sky = tab.bounding_box("The sky")
  center = Vector { x: sky.width, y: sky.height } / 2.0
  radius = min(sky.width, sky.height) * 440.0 / 956.0
  (sun, top) = (center + polar(34.0, radius), center + polar(0.0, radius))
  tab.finger_down("The sky", sun.x, sun.y)
  tab.finger_move("The sky", top.x, top.y)
  tab.finger_up()
  expect readings(tab) == ["0°", "0.0°"] and tab.attribute("Sound", "aria-pressed") == "false"
}

test "on a small phone, Sound and How to play can be tapped with the sun nearby" {
  tab = open_on_phone(320, 568)
  tab.tap("Sound")
  expect tab.attribute("Sound", "aria-pressed") == "true"
  tab.tap("How to play")
  expect tab.is_visible(role(:dialog))
  tab.tap("Got it")
  expect readings(tab) == ["34°", "0.0°"]
}

// The words are 12° behind the sun and 28 inside its orbit, where nothing else is so bright.
fn says_drag_me(tab: BrowserTab, sun: F64) -> Bool {
  middle = polar(sun - 12.0, 412.0)
  var inked = 0
  for across in -20..20 {
    color = scenery_at(tab, middle + Vector { x: F64(across) })
    if color.a > 200 and color.r > 200 { inked += 1 }
  }

  inked >= 3
}

test "the sun says \"drag me\" while no round or study has an attempt" {
  set_time_limit(120s)
  tab = open_game()
  expect says_drag_me(tab, -25.0)
  aim_with_sliders(tab, -90, 0)
  expect says_drag_me(tab, -90.0) and not says_drag_me(tab, -25.0)
  tab.click("Send a pulse")
  expect not says_drag_me(tab, -90.0) and is_flying(tab)
  start_over(tab)
  expect says_drag_me(tab, -25.0)

  choose_study(tab, 5)
  wide_shot(tab)
  start_over(tab)
  expect readings(tab) == ["-25°", "30.0°"] and not says_drag_me(tab, -25.0)
}
