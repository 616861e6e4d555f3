// Long sessions at the page, compared after each step with a plain account that keeps every
// position in a list, and never plays a game over again.
import random
import test_tabs { BrowserTab, css, wait }
import ./circuit { Circuit }
import ./goal
import ./helpers { both_tours, checklist, go_to_level, keep_it_up, open_level, raised, score }
import ./layout
import ./level { Level }
import ./riders { Club }
import ./tour_levels
import ./words { bridge_letter }

with test_tabs

// `up` lists the raised bridges in the order that they went up.
data Position { circuit: Circuit, up: List<Int> }

data Session {
  history: List<Position>,
  before_restart: List<Position>? = none,
  picked: Int? = none,
  has_hint: Bool = false,
  best: Int? = none,
  // The last link that was shared, and the positions that it should bring.
  sent: (Text, List<Position>)? = none,
}

fn Session.new(level: Level) -> Session {
  up = List.filled_by(level.legs.size, at => at).filter(at => level.legs[at].is_up)
  Session { history: [Position { circuit: layout.set_out(level.legs), up }] }
}

fn Session.now(self) -> read Position { @history[@history.size - 1] }

fn Session.lower(self) -> Int { @picked else @now().up[0] }

// How many tide barges have been missed, in a game that had these bridges up after each move. It
// goes by the timetables that they set out with.
fn Session.missed_in(self, ups: [List<Int>]) -> Int {
  var missed = 0
  for at, bridge in @history[0].circuit.bridges {
    (first, end) = match bridge.barge {
      :tide_coming(away, wait) => (Int(away), Int(away) + wait)
      :tide_waiting(wait) => (0, Int(wait))
      else => continue
    }

    if ups.size >= end and not ups[first..end].any(up => up.has(at)) { missed += 1 }
  }

  missed
}

fn Session.ups(self) -> List<List<Int>> { @history[1..].map(position => position.up) }

fn Session.missed(self) -> Int { @missed_in(@ups()) }

fn Session.up_after(self, raise: Int) -> List<Int> {
  @now().up.filter(it => it != @lower()) + [raise]
}

// The letters of the bridges that it would lose the game to raise.
fn Session.warnings(self) -> List<Text> {
  if @missed() > 0 { return [] }
  List
    .filled_by(@now().circuit.bridges.size, at => at)
    .filter(at => not @now().up.has(at) and @missed_in(@ups() + [@up_after(at)]) > 0)
    .map(at => "{bridge_letter(at)}")
}

fn Session.press(edit self, at: Int) {
  if @missed() > 0 { return }
  if @now().up.has(at) {
    @picked = at
  } else if not goal.is_won(@now().circuit) {
    lower = @lower()
    circuit = @now().circuit.after(Move { raise: at, lower })
    if goal.is_won(circuit) {
      @best = min(@history.size, @best else @history.size)
      @before_restart = none
    }

    @history.push(Position { circuit, up: @up_after(at) })
    @keep(@history.size)
  }
}

fn Session.undo(edit self) {
  if @history.size > 1 {
    @keep(@history.size - 1)
  } else if @before_restart.take() is some(history) {
    @history = history
    @keep(@history.size)
  }
}

fn Session.restart(edit self) {
  if @history.size == 1 { return }
  @before_restart = if goal.is_won(@now().circuit) { none } else { @history }
  @keep(1)
}

fn Session.would_lose_to(self, history: [Position]) -> Bool {
  history.size > 1 and not goal.is_won(@now().circuit) and not history.starts_with(@history)
}

fn Session.receive(edit self, history: [Position]) {
  if goal.is_won(@now().circuit) { @restart() }
  if history.size > 1 {
    if not history.starts_with(@history) { @restart() }
    @history = history
  }

  @keep(@history.size)
}

// Goes on from the last of the first `count` positions, with no pick and no hint.
fn Session.keep(edit self, count: Int) {
  @history.truncate(count)
  @picked = none
  @has_hint = false
}

fn plain_checklist(circuit: Circuit, missed: Int) -> List<Text> {
  queued = circuit.bridges.flat_map(bridge => bridge.lanes.queues.flat_map(queue => queue))
  clubs = Club.all.map(club => {
    var groups = 0
    for group in circuit.stretches {
      for at, rider in group {
        if rider.club == club and (at == 0 or group[at - 1].club != club) { groups += 1 }
      }
    }

    match (queued.count(rider => rider.club == club), groups) {
      (0, 1) => "{club.title} together"
      (0, _) => "{club.title} in {groups} groups"
      (waiting, _) => "{club.title} {waiting} waiting"
    }
  })

  barges = circuit.bridges.map(bridge => bridge.barge).filter(barge => barge != :absent)
  turned_back: Text = if missed > 0 { ", {missed} turned back" } else { "" }
  clubs + ["Barges {barges.count(it => it == :passed)} of {barges.size} past{turned_back}"]
}

fn compare(tab: BrowserTab, session: Session, par: Int) {
  expect score(tab) == "{(session.history.size - 1).with_noun("move", "moves")}, par {par}"
  expect raised(tab) == session.now().up.sorted().map(at => bridge_letter(at)).join("")
  expect tab.texts(css(".bridge.next")) == [bridge_letter(session.lower())]
  expect checklist(tab) == plain_checklist(session.now().circuit, session.missed())
  expect tab.texts(css(".bridge.losing")) == session.warnings()
  expect tab.is_enabled(css(".controls button", text: "Undo"))
    == (session.history.size > 1 or session.before_restart is not none)
  expect tab.count(css(".restarted"))
    == Int(session.history.size == 1 and session.before_restart is not none)
}

type Step =
  | press
  | hold
  | double_click
  | undo
  | hold_undo
  | restart
  | reload
  | hint
  | follow_hint
  | pause
  | share
  | open_link

// Most steps make a move, so that games get long.
const steps: List<Step> = List.filled(6, Step.press)
  + List.filled(4, Step.follow_hint)
  + [:hold, :double_click, :undo, :restart]
  + Step.all

// The bridge that the page says to raise, and the one that it says comes down.
fn read_hint(tab: BrowserTab) -> (Int, Int)? {
  ["Raise", raise, "as", lower, ..] =
    tab.texts(css(".hint")).join("").words().list() else return none
  (Int(raise[0] - 'A'), Int(lower[0] - 'A'))
}

fn take_step(tab: BrowserTab, edit session: Session, step: Step, bridge: Int) {
  match step {
    :press => {
      tab.press(bridge_letter(bridge).lower_ascii())
      session.press(bridge)
    }
    // However a bridge is pressed, it counts once.
    :hold => {
      key = bridge_letter(bridge).lower_ascii()
      tab.key_down(key)
      tab.key_repeat(key)
      tab.key_up(key)
      session.press(bridge)
    }
    :double_click => {
      button = css(".bridge:nth-of-type({bridge + 1})")
      if tab.is_disabled(button) { return }
      tab.double_click(button)
      session.press(bridge)
    }
    :undo => {
      tab.press("u")
      session.undo()
    }
    :hold_undo => {
      tab.key_down("u")
      session.undo()
      for _ in 0..2 {
        tab.key_repeat("u")
        if session.history.size > 1 { session.undo() }
      }

      tab.key_up("u")
    }
    :restart => {
      tab.press("r")
      session.restart()
    }
    :reload => {
      tab.reload()
      session.keep(session.history.size)
    }
    :hint | :follow_hint => {
      tab.press("h")
      session.has_hint = not goal.is_won(session.now().circuit)
      (raise, lower) = read_hint(tab) else return
      session.picked = lower
      if step == :follow_hint { take_step(tab, edit session, :press, raise) }
    }
    :pause => wait(1s)
    :share => {
      tab.press("s")
      fragment = tab.copied()?.cut('#').1 else panic("no link was copied")
      count = if goal.is_won(session.now().circuit) { 1 } else { session.history.size }
      session.sent = ("/#{fragment}", session.history[..count])
    }
    :open_link => {
      (address, history) = copy session.sent else return
      tab.visit(address)
      if session.would_lose_to(history) {
        expect tab.has_text(css("dialog"), "would go at once")
          == (session.before_restart is not none)
        if bridge == 0 {
          tab.click("Keep my game")
          return
        }

        tab.click("Open the link")
      }

      expect tab.count(css("dialog")) == 0
      session.receive(history)
    }
  }
}

fn play_at_random(number: Int) {
  level = both_tours[number - 1]
  tab = open_level(number)
  var session = Session(level), rng = random.new(number)
  for _ in 0..120 {
    take_step(tab, edit session, steps[rng.below(steps.size)], rng.below(level.legs.size))
    compare(tab, session, level.par)
    expect tab.count(css(".hint")) == Int(session.has_hint)
  }

  tab.click("Levels")
  best = session.best.map(moves => ", best {moves}") else ""
  expect tab.texts(css(".tile small"))[number - 1] == "par {level.par}{best}"
}

test "a session on the first level goes as the plain account says" {
  set_time_limit(120s)
  play_at_random(1)
}

test "a session with two of four bridges up goes as the plain account says" {
  set_time_limit(120s)
  play_at_random(9)
}

test "a session with two of five bridges up goes as the plain account says" {
  set_time_limit(120s)
  play_at_random(11)
}

test "a session with tide barges goes as the plain account says" {
  set_time_limit(120s)

  // Level 18 is Crosscurrents, which has five bridges and three tide barges.
  play_at_random(each(keep_it_up, 18))
}

// Each level has one game, whichever tab it's played in. Leaving or opening a game that's won
// starts it again, but other tabs keep their cards until there's a move.
test "three tabs that wander among three levels never lose a move" {
  set_time_limit(5m)
  var sessions = tour_levels.tour[..3].map(level => Session(level)), rng = random.new(1)
  var showing = [0, 1, 2], cards: List<Session?> = [none, none, none]
  tabs = showing.map(level => open_level(level + 1))
  for _ in 0..60 {
    at = rng.below(tabs.size)
    if cards[at] is not none or rng.below(4) == 0 {
      next = rng.below(3)
      for level in [showing[at], next] {
        if goal.is_won(sessions[level].now().circuit) { sessions[level].keep(1) }
      }

      showing[at] = next
      cards[at] = none
      go_to_level(tabs[at], next + 1)
    } else {
      edit session = sessions[showing[at]]
      step = steps[rng.below(steps.size)]
      take_step(tabs[at], edit session, step, rng.below(session.now().circuit.bridges.size))
    }

    for i, tab in tabs {
      session = sessions[showing[i]]
      if session.history.size > 1 {
        cards[i] = if goal.is_won(session.now().circuit) { session } else { none }
      }

      compare(tab, cards[i] else session, tour_levels.tour[showing[i]].par)
    }
  }
}
