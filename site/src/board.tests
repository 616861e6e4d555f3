// These read the canvas back. The map's coordinates in them were worked out by hand.
import math { tau }
import random
import test_tabs { BoundingBox, BrowserTab, css, wait }
import ./helpers {
  keep_it_up, open_game, open_level, open_link, play, press_keys, raised, two_tides,
}
import ./words { bridge_letter }

with test_tabs

const red = (224, 58, 78)
const blue = (42, 95, 214)
const yellow = (255, 198, 26)
const orange = (255, 122, 26)
const white = (255, 255, 255)
const ink = (34, 48, 58)
const water = (79, 159, 176)
const timber = (185, 133, 81)
const cargo = (47, 109, 85)
const purple = (123, 47, 190)
const empty_place = (230, 217, 185)

// Makes the map 1310 by 910 pixels, which is one pixel to each of its units.
fn at_full_size(tab: BrowserTab) -> BrowserTab {
  tab.resize(1670, 910)
  wait(500ms)
  tab
}

fn color(tab: BrowserTab, x: F64, y: F64) -> (Int, Int, Int) {
  pixel = tab.color_at(css("canvas"), 655.0 + x, 455.0 + y)
  (Int(pixel.r), Int(pixel.g), Int(pixel.b))
}

// A rider's helmet is 9 units ahead of their middle.
fn helmet(tab: BrowserTab, x: F64, y: F64) -> (Int, Int, Int) { color(tab, x + 9.0, y) }

test "the riders are painted in order on the road, and then in their lanes" {
  tab = at_full_size(open_game())
  expect [-100.0, -144.0, -188.0].map(x => helmet(tab, x, -335.0)) == [red, blue, yellow]
  expect color(tab, 100.0, -335.0) == timber and helmet(tab, 16.0, -364.0) == empty_place

  play(tab, "A")
  for x in [16.0, -28.0] {
    expect [-335.0, -364.0, -393.0].map(y => helmet(tab, x, y)) == [red, blue, yellow]
  }

  expect color(tab, 100.0, -335.0) == water and helmet(tab, -100.0, -335.0) != red
}

test "an impatient rider flies a pennant, and others don't" {
  tab = at_full_size(open_level(11))
  play(tab, "D")
  expect helmet(tab, -56.0, -335.0) == yellow and color(tab, -59.0, -312.0) == orange

  other = at_full_size(open_level(10))
  expect helmet(other, -56.0, -335.0) == yellow and color(other, -59.0, -312.0) != orange
}

test "Restart in the middle of a ride puts everyone straight back" {
  tab = at_full_size(open_game())
  tab.click("Raise bridge A")
  wait(500ms)
  tab.click("Restart")
  wait(500ms)
  expect helmet(tab, -100.0, -335.0) == red and color(tab, 100.0, -335.0) == timber
}

test "Undo rides everyone back to where they were" {
  tab = at_full_size(open_game())
  play(tab, "A")
  tab.click("Undo")
  wait(1s)
  expect [-100.0, -144.0, -188.0].map(x => helmet(tab, x, -335.0)) == [red, blue, yellow]
  expect color(tab, 100.0, -335.0) == timber
}

test "each club has a shape on its jersey, for those who can't tell the colors apart" {
  tab = at_full_size(open_game())

  // The shape is 6 units behind a rider's middle. Only a triangle reaches this far into the corner.
  middles = [-106.0, -150.0, -194.0]
  expect middles.map(x => color(tab, x, -335.0)) == [white, white, ink]
  expect middles[..2].map(x => color(tab, x - 3.5, -339.5) == white) == [true, false]
}

test "pointing at a bridge marks where its riders would wait" {
  tab = at_full_size(open_game())
  tab.hover("Raise bridge A")
  wait(500ms)
  (r, _, b) = color(tab, 16.0, -357.0)
  expect b > r + 50
  tab.hover(css("h1"))
  wait(500ms)
  expect color(tab, 16.0, -357.0) == empty_place
}

test "another level gets its own map, and a barge is there until it's let through" {
  tab = at_full_size(open_level(3))
  expect color(tab, 110.0, -208.0) == cargo and helmet(tab, 16.0, -393.0) != empty_place
  play(tab, "A")
  expect color(tab, 110.0, -208.0) == water
}

test "a tide barge is purple, and points away from its bridge once it has turned back" {
  tab = open_level(keep_it_up)
  tab.set_reduced_motion(true)
  _ = at_full_size(tab)

  // Its sail is on the right as it faces its bridge, and its deck shows on the left.
  press_keys(tab, "DB")
  wait(500ms)
  expect [100.0, 120.0].map(x => color(tab, x, -175.0) == purple) == [true, false]
  press_keys(tab, "C")
  wait(500ms)
  expect color(tab, 100.0, -175.0) == water
  expect [100.0, 120.0].map(x => color(tab, x, -93.0) == purple) == [false, true]
}

// Each of the first level's buttons stands on its bridge's canal.
fn check_buttons(tab: BrowserTab) {
  wait(500ms)
  canvas = tab.bounding_box(css("canvas"))
  for number in 1..=3 {
    button = tab.bounding_box(css(".bridge:nth-of-type({number})"))
    (x, y) = (button.x + button.width / 2.0, button.y + button.height / 2.0)
    under = tab.color_at(css("canvas"), x - canvas.x, y - canvas.y)
    expect (Int(under.r), Int(under.g), Int(under.b)) == water
  }
}

test "on a phone the map is turned, and the buttons turn with it" {
  tab = open_game()
  tab.resize(390, 800)
  check_buttons(tab)
  expect not tab.overflows_horizontally(css("html"))
}

test "the buttons stay on their bridges when a zoomed map is all but square" {
  tab = open_game()

  // The map is 801 by 800, and its canvas has 400 by 400 pixels.
  tab.resize(1161, 800, pixel_ratio: 0.5)
  check_buttons(tab)
}

test "the buttons and the map turn together, at any zoom" {
  set_time_limit(120s)
  tab = open_game()
  for pixel_ratio in [0.33, 0.5, 0.67, 0.9, 1.0, 1.25, 3.0] {
    // The map goes from just taller than it's wide to just wider, and back.
    for width in [599, 600, 601, 602, 601, 600] {
      tab.resize(360 + width, 600, pixel_ratio: pixel_ratio)
      check_buttons(tab)
    }
  }
}

test "a phone on its side shows the whole map" {
  tab = open_game()
  tab.resize(844, 390)
  wait(500ms)
  canvas = tab.bounding_box(css("canvas"))
  expect canvas.y == 0.0 and canvas.height == 390.0
}

// The figures 1 to 6, drawn roughly, since the font depends on the machine.
const figures: List<Text> = [
  ".##.. ####. ####. ..##. ##### .###.",
  "###.. #..## ...## ..##. ##... ##...",
  "..#.. ...## ...## .###. ####. ####.",
  "..#.. ..##. .###. #..#. ...## ##.##",
  "..#.. .##.. ...## ##### ...## ##.##",
  "..#.. ##... #..## ##### #..## ##.##",
  "##### ##### ####. ...#. ####. .###.",
]

// Reads the numeral whose middle is at this pixel of the canvas, as the figure that it's most like.
// There's none unless it's on a white disc.
fn numeral(tab: BrowserTab, x: F64, y: F64) -> Int? {
  if [-13.0, 13.0].any(side => tab.color_at(css("canvas"), x + side, y).b != 255) { return none }
  most_like(dots_around(tab, x, y, 1.0))
}

// The dots that make up a numeral, on a grid whose lines are `step` pixels apart.
fn dots_around(
  tab: BrowserTab,
  x: F64,
  y: F64,
  step: F64,
  is_light: Bool = false,
) -> Set<(Int, Int)> {
  var dots = Set<(Int, Int)>()
  for row in -11..=10 {
    for column in -8..=8 {
      pixel = tab.color_at(css("canvas"), x + step * F64(column), y + step * F64(row))
      if (pixel.g >= 140) == is_light { dots.add((column, row)) }
    }
  }

  dots
}

fn most_like(dots: Set<(Int, Int)>) -> Int? {
  [1, 2, 3, 4, 5, 6].min_by(figure => differences(dots, figure))
}

// Stretches the figure over the dark dots, and counts the places where only one of them is dark.
fn differences(dots: Set<(Int, Int)>, figure: Int) -> Int {
  (columns, rows) = (dots.map(it => it.0).sorted(), dots.map(it => it.1).sorted())
  (left, top) = (columns.first() else panic("the disc is blank"), rows[0])
  (width, height) = (columns[columns.size - 1] - left + 1, rows[rows.size - 1] - top + 1)
  var count = 0
  for row in 0..height {
    for column in 0..width {
      line = figures[(2 * row + 1) * 7 / (2 * height)]
      is_dark = line[6 * (figure - 1) + (2 * column + 1) * 5 / (2 * width)] == '#'
      if is_dark != dots.has((left + column, top + row)) { count += 1 }
    }
  }

  count
}

test "the numeral on a barge counts down, and the barge can pass once it has gone" {
  set_time_limit(120s)
  tab = open_level(12)
  tab.set_reduced_motion(true)
  _ = at_full_size(tab)

  // The barge for A comes 10 units nearer with each move. The bridge is up on every other one.
  for done, letter in ["B", "A", "B", "A", "B", "A"] {
    expect numeral(tab, 765.0, 350.0 - 10.0 * F64(done)) == 6 - done
    play(tab, letter)
  }

  expect numeral(tab, 765.0, 260.0) is none and color(tab, 110.0, -208.0) == cargo
  play(tab, "BA")
  expect color(tab, 110.0, -208.0) == water

  for _ in 0..3 { tab.click("Undo") }
  wait(500ms)
  expect numeral(tab, 765.0, 300.0) == 1
}

test "each barge has its own numeral, which stays upright when the map is turned" {
  set_time_limit(120s)
  tab = open_level(12)
  tab.set_reduced_motion(true)
  _ = at_full_size(tab)
  barges = [(110.0, -105.0), (328.0, 44.0), (-110.0, 124.0)]
  expect barges.map(((x, y)) => numeral(tab, 655.0 + x, 455.0 + y)) == [some(6), some(3), some(4)]

  // The canvas is now 910 by 1310 pixels.
  tab.resize(1270, 1310)
  wait(500ms)
  expect barges.map(((x, y)) => numeral(tab, 455.0 - y, 655.0 + x)) == [some(6), some(3), some(4)]
}

test "a tide barge's tag counts down only once it has arrived, and goes when it passes" {
  set_time_limit(120s)
  tab = open_level(two_tides)
  tab.set_reduced_motion(true)
  _ = at_full_size(tab)

  // The tags for B and C are at (366, 119) and (-169, 195), with their numerals 9 units right.
  for (letter, waits) in [("D", [3, 1]), ("A", [2, 1]), ("D", [1, 1])] {
    shown = [(1030.0, 574.0), (495.0, 650.0)].filter_map(
      ((x, y)) => most_like(dots_around(tab, x, y, 1.0, is_light: true))
    )
    expect shown == waits and color(tab, -189.0, 195.0) == purple
    play(tab, letter)
  }

  expect color(tab, -189.0, 195.0) != purple
  press_keys(tab, "RBDC")
  wait(500ms)
  expect color(tab, -189.0, 195.0) != purple
}

test "on a small phone, every figure on Two Tides can be read" {
  set_time_limit(120s)
  tab = open_level(two_tides)
  tab.set_reduced_motion(true)
  tab.resize(320, 568, pixel_ratio: 2.0)
  wait(500ms)

  // These are B's tag, C's tag and C's disc. A digit in 11-pixel type is 8 pixels high.
  places = [(133.5, 245.0, true, 3), (125.5, 129.0, true, 1), (138.0, 148.5, false, 2)]
  for (x, y, is_light, figure) in places {
    dots = dots_around(tab, x, y, 0.5, is_light: is_light)
    expect most_like(dots) == figure and Set.of(dots.map(it => it.1)).size >= 16
  }
}

// The colors of a deck, its railings, the paving of the lanes and the places in them.
const roadway: List<(Int, Int, Int)> = [timber, (251, 250, 244), (247, 239, 220), empty_place]

// The color of the map at this point of the window.
fn color_under(tab: BrowserTab, canvas: BoundingBox, x: F64, y: F64) -> (Int, Int, Int) {
  pixel = tab.color_at(css("canvas"), x - canvas.x, y - canvas.y)
  (Int(pixel.r), Int(pixel.g), Int(pixel.b))
}

// What's wrong with the bridges' buttons, in a window of this size.
fn button_faults(tab: BrowserTab, width: Int, height: Int) -> List<Text> {
  // The pointer is kept off the map, so that the buttons are measured at rest.
  tab.hover(css("h1"))

  // A sharp canvas has few pixels that are a blend of two colors.
  tab.resize(width, height, pixel_ratio: 2.0)
  wait(250ms)
  canvas = tab.bounding_box(css("canvas"))
  var faults = List<Text>()
  for at, button in tab.bounding_boxes(css(".bridge")) {
    name = "{bridge_letter(at)} at {width}x{height}"
    (x, y) = (button.x + button.width / 2.0, button.y + button.height / 2.0)

    // A button grows by 8% under the pointer, and has a shadow of 3 pixels below it.
    (radius, shadow) = (1.08 * button.width / 2.0, 1.08 * 3.0)
    is_whole = max(canvas.x, 0.0) <= x - radius
      and x + radius <= min(canvas.x + canvas.width, F64(width))
      and max(canvas.y, 0.0) <= y - radius
      and y + radius + shadow <= min(canvas.y + canvas.height, F64(height))
    if not is_whole {
      faults.push("{name} is cut off")
      continue
    }

    // The road is all of a piece, so it can't get under a button without crossing its rim.
    rim = List.filled_by(24, step => tau * F64(step) / 24.0).map(angle => {
      drop = if angle.sin() > 0.0 { shadow } else { 0.0 }
      color_under(tab, canvas, x + radius * angle.cos(), y + radius * angle.sin() + drop)
    })

    if rim.any(it => roadway.has(it)) { faults.push("{name} covers a deck or a lane") }
    if color_under(tab, canvas, x, y) != water { faults.push("{name} is off its canal") }
    if min(button.width, button.height) < 37.99 { faults.push("{name} is too small to tap") }
  }

  faults
}

test "Rush Hour's buttons are whole, and clear of its decks and lanes, on a small phone" {
  tab = open_level(11)
  expect tab.count(css(".bridge")) == 5
  expect button_faults(tab, 320, 568) + button_faults(tab, 844, 390) == []
}

test "every level's buttons are whole and clear, at the smallest sizes" {
  set_time_limit(120s)
  tab = open_level(each(1..=20))
  expect button_faults(tab, 320, 568) + button_faults(tab, 844, 390) == []
}

// Each of these has five bridges, and between them they have three lanes at every one.
test "a tide scramble's buttons are whole and clear, at the smallest sizes" {
  set_time_limit(120s)
  tab = open_link("/#tide-scramble/{each(3, 7, 36)}/0")
  expect tab.count(css(".bridge")) == 5
  expect button_faults(tab, 320, 568) + button_faults(tab, 844, 390) == []
}

// The map depends only on the number of bridges and on their lanes. These levels have three, four
// and five bridges, with the widest lanes on both straights and bends. A scramble has four or five.
test "the buttons are whole and clear in larger windows of any shape" {
  set_time_limit(120s)
  number = each(2, 8, 11, 12)
  tab = open_level(number)
  var rng = random.new(number)
  var sizes: List<(Int, Int)> = [(390, 844), (800, 568), (801, 568), (1280, 800), (1920, 1080)]
  for room in [60, 200, 600] {
    sizes.push((320 + rng.below(room), 568 + rng.below(room)))
    sizes.push((844 + rng.below(room), 390 + rng.below(room)))
  }

  expect sizes.flat_map(((width, height)) => button_faults(tab, width, height)) == []
}

// On a small map, a deck's timber blends with the darker lines between its planks.
fn is_timber(color: (Int, Int, Int)) -> Bool { color.0 <= timber.0 and color.0 - color.2 > 85 }

test "a press on the far side of a deck works its bridge, however small the map is" {
  (width, height) = each((320, 568), (844, 390), (1280, 800))
  tab = open_game()
  tab.resize(width, height, pixel_ratio: 2.0)
  wait(250ms)
  (canvas, button) = (tab.bounding_box(css("canvas")), tab.bounding_box("Raise bridge A"))

  // A's deck is below its button, or to the left of it when the map is turned. This line runs
  // just beside the seam between its leaves.
  line = List.filled_by(90, step => {
    (left, down) = if width < height { (F64(step), 3.0) } else { (3.0, F64(step)) }
    (button.x + button.width / 2.0 - left, button.y + button.height / 2.0 + down)
  })

  far = line.last_where(((x, y)) => is_timber(color_under(tab, canvas, x, y)))
    else panic("the deck is missing")
  tab.point_at(css(".board"), far.0 - canvas.x, far.1 - canvas.y)
  tab.pointer_down()
  tab.pointer_up()
  expect raised(tab) == "A"
}
