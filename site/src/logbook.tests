import test_tabs { BrowserTab, css }
import ./helpers { open_level, open_link, play }

with test_tabs

// One bridge's notes, with each group of riders written leader first, as in tour_levels.stet.
fn notes(tab: BrowserTab, number: Int) -> List<Text> {
  entry = ".logbook li:nth-child({number})"
  var lines = tab.texts(css("{entry} p"))
  for row, label in tab.texts(css("{entry} dt")) {
    cell = "{entry} dd:nth-of-type({row + 1})"
    groups = List.filled_by(tab.count(css("{cell} .group")), i => {
      initials(tab, "{cell} .group:nth-child({i + 1})")
    })

    lines.push("{label}: {groups.join(" ")}")
  }

  lines
}

fn initials(tab: BrowserTab, group: Str) -> Text {
  var letters = ""
  for position in 1..=tab.count(css("{group} .chip")) {
    name = tab.attribute(css("{group} .chip:nth-child({position})"), "aria-label") else "?"
    letters.add((name.strip_prefix("impatient ")?.lower_ascii() else name).first_bytes(1))
  }

  letters
}

test "the notes say what a closure would do, and then it does" {
  tab = open_level(8)
  expect notes(tab, 1) == ["2 lanes of 3 · barge 3 moves away"]
  expect notes(tab, 2)
    == ["Up, comes down next, 2 lanes of 2 · barge 1 move away", "Will cross: tHCHT"]
  expect notes(tab, 3)
    == ["3 lanes of 1", "Arriving: CHCT", "Would wait: C H C", "Would go round: T"]

  play(tab, "C")
  expect notes(tab, 1) == ["2 lanes of 3 · barge 2 moves away", "Arriving: T", "Would wait: T"]
  expect notes(tab, 2) == ["2 lanes of 2 · barge waiting"]
  expect notes(tab, 3) == ["Up, comes down next, 3 lanes of 1", "Will cross: C H C tHCHT"]
}

test "a bridge that stays up keeps its riders, until it's picked to come down" {
  tab = open_level(9)
  play(tab, "A")
  expect notes(tab, 1) == ["Stays up, 2 lanes of 3", "Will wait: HHH TTT"]
  tab.click("Lower bridge A next")
  expect notes(tab, 1) == ["Up, comes down next, 2 lanes of 3", "Will cross: HHH TTT"]
}

test "a lost game's notes show no riders, but still tell of the bridges and their barges" {
  tab = open_link("/#tide-tour/8/2/ADBA")
  expect tab.texts(css(".loss p")) == ["The barge at D turned back. The game is lost."]
  expect tab.count(css(".logbook .chip")) == 0
  expect notes(tab, 1) == ["2 lanes of 4 · tide barge leaves in 2 moves"]
  expect notes(tab, 2)[0].starts_with("Up, comes down next")
}

test "leaders are on the right, as the heading says" {
  tab = open_level(1)
  lanes = ".logbook li:first-child dd:last-of-type"
  left_edges = [
    "{lanes} .group:first-child .chip:first-child",
    "{lanes} .group:first-child .chip:last-child",
    "{lanes} .group:last-child .chip:first-child",
  ].map(chip => tab.bounding_box(css(chip)).x)

  expect left_edges[0] > left_edges[1] > left_edges[2]
}
