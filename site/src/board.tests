// These read the canvas back. The map's coordinates in them were worked out by hand.
import test_tabs { BrowserTab, css, wait }
import ./helpers { open_game, open_level, play }

with test_tabs

const red = (224, 58, 78)
const blue = (42, 95, 214)
const yellow = (255, 198, 26)
const orange = (255, 122, 26)
const water = (79, 159, 176)
const timber = (185, 133, 81)
const cargo = (47, 109, 85)
const empty_place = (230, 217, 185)

// Makes the map 1310 by 910 pixels, which is one pixel to each of its units.
fn at_full_size(tab: BrowserTab) -> BrowserTab {
  tab.resize(1670, 910)
  wait(500ms)
  tab
}

fn color(tab: BrowserTab, x: F64, y: F64) -> (Int, Int, Int) {
  pixel = tab.color_at(css("canvas"), 655.0 + x, 455.0 + y)
  (Int(pixel.r), Int(pixel.g), Int(pixel.b))
}

// A rider's helmet is 9 units ahead of their middle.
fn helmet(tab: BrowserTab, x: F64, y: F64) -> (Int, Int, Int) { color(tab, x + 9.0, y) }

test "the riders are painted in order on the road, and then in their lanes" {
  tab = at_full_size(open_game())
  expect [-100.0, -144.0, -188.0].map(x => helmet(tab, x, -335.0)) == [red, blue, yellow]
  expect color(tab, 100.0, -335.0) == timber and helmet(tab, 16.0, -364.0) == empty_place

  play(tab, "A")
  for x in [16.0, -28.0] {
    expect [-335.0, -364.0, -393.0].map(y => helmet(tab, x, y)) == [red, blue, yellow]
  }

  expect color(tab, 100.0, -335.0) == water and helmet(tab, -100.0, -335.0) != red
}

test "an impatient rider flies a pennant, and others don't" {
  tab = at_full_size(open_level(11))
  play(tab, "D")
  expect helmet(tab, -56.0, -335.0) == yellow and color(tab, -59.0, -312.0) == orange

  other = at_full_size(open_level(10))
  expect helmet(other, -56.0, -335.0) == yellow and color(other, -59.0, -312.0) != orange
}

test "Restart in the middle of a ride puts everyone straight back" {
  tab = at_full_size(open_game())
  tab.click("Raise bridge A")
  wait(500ms)
  tab.click("Restart")
  wait(500ms)
  expect helmet(tab, -100.0, -335.0) == red and color(tab, 100.0, -335.0) == timber
}

test "pointing at a bridge marks where its riders would wait" {
  tab = at_full_size(open_game())
  tab.hover("Raise bridge A")
  wait(500ms)
  (r, _, b) = color(tab, 16.0, -357.0)
  expect b > r + 50
  tab.hover(css("h1"))
  wait(500ms)
  expect color(tab, 16.0, -357.0) == empty_place
}

test "another level gets its own map, and a barge is there until it's let through" {
  tab = at_full_size(open_level(3))
  expect color(tab, 110.0, -208.0) == cargo and helmet(tab, 16.0, -393.0) != empty_place
  play(tab, "A")
  expect color(tab, 110.0, -208.0) == water
}

test "on a phone the map is turned, and the buttons turn with it" {
  tab = open_game()
  tab.resize(390, 800)
  wait(500ms)
  expect not tab.overflows_horizontally(css("html"))
  canvas = tab.bounding_box(css("canvas"))
  for number in 1..=3 {
    button = tab.bounding_box(css(".bridge:nth-of-type({number})"))
    (x, y) = (button.x + button.width / 2.0, button.y + button.height / 2.0)
    under = tab.color_at(css("canvas"), x - canvas.x, y - canvas.y)
    expect (Int(under.r), Int(under.g), Int(under.b)) == water
  }
}

test "a phone on its side shows the whole map" {
  tab = open_game()
  tab.resize(844, 390)
  wait(500ms)
  canvas = tab.bounding_box(css("canvas"))
  expect canvas.y == 0.0 and canvas.height == 390.0
}
