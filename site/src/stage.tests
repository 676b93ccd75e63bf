import test_tabs
import ./helpers { open_game, rgb, scenery_at }
import ./rules/vector { Vector, polar }

with test_tabs

test "the sun is drawn on its orbit" {
  tab = open_game()
  expect scenery_at(tab, polar(335.0, 440.0)) == rgb(255, 255, 255)
  expect scenery_at(tab, polar(25.0, 440.0)) != rgb(255, 255, 255)
}

test "each round draws its own world, with her color on the easel" {
  tab = open_game()
  in_the_lake = polar(318.0, 163.0)
  expect scenery_at(tab, in_the_lake) != rgb(0x4f, 0xc0, 0xd8)
  tab.click("Round 8: Mulberry")
  expect scenery_at(tab, in_the_lake) == rgb(0x4f, 0xc0, 0xd8)
  expect scenery_at(tab, Vector { x: 14.0, y: -234.0 }) == rgb(0x96, 0x32, 0x4c)
}
