// What's in view on the smallest phone, with a touch screen.
import test_tabs { BoundingBox, BrowserTab, css, open_blank_tab, wait }
import ./helpers { is_within, press_keys, wait_for_ride }

with test_tabs

const upright = BoundingBox { x: 0.0, y: 0.0, width: 320.0, height: 568.0 }

fn open_phone(address: Str) -> BrowserTab {
  tab = open_blank_tab()
  tab.add_touch_screen()
  tab.resize(320, 568)
  tab.set_frame_rate(4)
  tab.visit(address)
  tab
}

fn is_in_view(tab: BrowserTab, selector: Str, count: Int = 1) -> Bool {
  boxes = tab.bounding_boxes(css(selector))
  boxes.size == count and boxes.all(box => is_within(box, upright))
}

fn check_buttons(tab: BrowserTab) {
  expect is_in_view(tab, ".masthead button", count: 3)
  expect is_in_view(tab, ".controls button", count: 4)
  expect not tab.overflows_horizontally(css("html"))
}

test "the buttons are whole and in view, and so are a hint's words once it's asked for" {
  tab = open_phone("/")
  check_buttons(tab)
  tab.tap("Hint")
  wait(500ms)
  expect is_in_view(tab, ".hint") and is_in_view(tab, ".board")
}

test "the buttons are in view on every level, however long its words are" {
  set_time_limit(120s)
  tours = List.filled_by(12, at => "tour/{at + 1}") + List.filled_by(8, at => "tide-tour/{at + 1}")
  tab = open_phone("/")
  tab.store(:local, "bridge-up.records", `{"best": {"Tide scramble 65535": 10}}`)
  for level in tours + ["daily/2027-02-28", "scramble/65535", "tide-scramble/65535"] {
    tab.visit("/#{level}/0")
    check_buttons(tab)
  }

  tab.visit("/#tour/12/100/{"BAAB".repeat(50)}")
  expect tab.is_visible("100 moves")
  check_buttons(tab)
}

test "the longest hint comes into view at a key too, on a phone that's on its side" {
  tab = open_phone("/#tour/8/3/CBACBA")
  tab.resize(844, 390)
  press_keys(tab, "H")
  wait(500ms)
  expect tab.has_text(css(".hint"), "no quick way")
  expect is_within(tab.bounding_box(css(".hint")), BoundingBox {
    ..upright,
    width: 844.0,
    height: 390.0,
  })
}

test "the line about a link that isn't a game is in view" {
  tab = open_phone("/#scramble/0/0")
  wait(500ms)
  expect is_in_view(tab, ".link-notice")
}

test "a won game's buttons are in view, and so is Copied, which covers none of them" {
  tab = open_phone("/#tour/1/1/AB")
  tab.tap("Raise bridge C")
  wait_for_ride()
  tab.tap(css(".win button", text: "Share"))
  wait(1s)
  expect is_in_view(tab, ".win button", count: 3) and is_in_view(tab, ".toast")
  toast = tab.bounding_box(css(".toast"))
  buttons = tab.bounding_boxes(css(":is(.masthead, .stage, .controls) button"))
  expect not buttons.any(button => button.overlaps(toast))
}
