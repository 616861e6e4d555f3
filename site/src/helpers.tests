import test_tabs { BoundingBox, BrowserTab, css, open_tab, wait }
import ./bridge { Barge }
import ./circuit { Circuit, Move }
import ./game { Game }
import ./goal
import ./level { Level }
import ./tide_levels
import ./tour_levels

pub const both_tours = tour_levels.tour + tide_levels.tour

// Tries every sequence of moves, and remembers nothing. It owes nothing to the solver.
pub fn can_win(circuit: Circuit, moves_left: Int) -> Bool {
  if circuit.bridges.any(bridge => bridge.barge == :turned_back) { return false }
  goal.is_won(circuit)
    or (moves_left > 0 and circuit.moves().any(it => can_win(circuit.after(it), moves_left - 1)))
}

// Turns a generated byte into one of the moves that are allowed.
pub fn picked_move(circuit: Circuit, pick: u8) -> Move {
  moves = circuit.moves()
  moves[Int(pick) % moves.size]
}

// Plays a move for each pick, until the game is over.
pub fn picked_game(level: Level, picks: [u8]) -> Game {
  var game = Game(level)
  for pick in picks { _ = game.play(picked_move(game.circuit, pick)) }

  game
}

pub fn is_tide(barge: Barge) -> Bool { barge is :tide_coming(_, _) | :tide_waiting(_) }

pub fn open_game() -> BrowserTab {
  tab = open_tab("/")
  tab.set_frame_rate(4)
  tab
}

// Opens a link in another browser, which starts with nothing saved.
pub fn open_link(address: Str) -> BrowserTab {
  tab = open_tab(address, browser: "friend")
  tab.set_frame_rate(4)
  tab
}

pub fn title(tab: BrowserTab) -> Text { tab.texts(css(".brief h2")).join("") }

pub fn score(tab: BrowserTab) -> Text { tab.texts(css(".score > *")).join(", ") }

// The letters of the bridges that are up.
pub fn raised(tab: BrowserTab) -> Text { tab.texts(css(".bridge.up")).join("") }

// As in "Grand Tour: 3 moves, par 7, C up".
pub fn position(tab: BrowserTab) -> Text { "{title(tab)}: {score(tab)}, {raised(tab)} up" }

// Waits until any ride has ended, which is when the card of a win or a loss comes up.
pub fn wait_for_ride() { wait(4s) }

// Raises each bridge in turn, and lets the last ride finish.
pub fn play(tab: BrowserTab, letters: Str) {
  for letter in letters.chars { tab.click("Raise bridge {letter}") }
  wait_for_ride()
}

pub fn press_keys(tab: BrowserTab, letters: Str) {
  for letter in letters.lower_ascii().chars { tab.press("{letter}") }
}

// Undoes all that can be, and gives each position on the way. "3C" is 3 moves, with C up.
pub fn undo_all(tab: BrowserTab) -> Text {
  var positions = List<Text>()
  loop {
    positions.push("{score(tab).cut(' ').0}{raised(tab)}")
    if tab.is_disabled(css(".controls button", text: "Undo")) { return positions.join(" ") }
    tab.press("u")
  }
}

// All that the browser keeps for the page.
pub fn stored(tab: BrowserTab) -> Map<Text, Text?> {
  Map.of(tab.stored_keys(:local), key => (copy key, tab.stored(:local, key)))
}

pub fn checklist(tab: BrowserTab) -> List<Text> { tab.texts(css(".checklist li")) }

pub fn is_within(inner: BoundingBox, outer: BoundingBox) -> Bool {
  outer.x <= inner.x
    and inner.x + inner.width <= outer.x + outer.width
    and outer.y <= inner.y
    and inner.y + inner.height <= outer.y + outer.height
}

// Levels are numbered from 1, as they are on the page, and the tide tour's go on from 13.
pub fn go_to_level(tab: BrowserTab, number: Int) {
  tab.click("Levels")
  (tour, tile) = if number <= 12 { (1, number) } else { (2, number - 12) }
  tab.click(css(".picker section:nth-of-type({tour}) .tile:nth-child({tile})"))
}

// Opens Levels, and presses one of its buttons.
pub fn choose(tab: BrowserTab, button: Str) {
  tab.click("Levels")
  tab.click(button)
}

pub const scramble_field = "Scramble number or date"

// Opens Levels, and asks for a scramble by its number or its date.
pub fn ask_for(tab: BrowserTab, text: Str) {
  tab.click("Levels")
  tab.type(scramble_field, text)
  tab.click("Open")
}

// The games to go back to.
pub fn listed(tab: BrowserTab) -> List<Text> {
  tab.click("Levels")
  games = tab.texts(css(".set-aside button"))
  tab.click("Close")
  games
}

pub const last_chance = 13
pub const two_tides = 14
pub const keep_it_up = 15

pub fn open_level(number: Int) -> BrowserTab {
  tab = open_game()
  go_to_level(tab, number)
  tab
}
