// The player's best scores.
import json { Json }
import ./level { Level }

// The fewest moves that each level has been won in, by its title.
pub type Records { pub readonly best: Map<Text, Int> = Map() }
pub Records is Json

pub fn Records.new() -> Records { Records {} }

pub fn Records.best_in(self, level: Level) -> Int? {
  // No game is won in fewer moves than par, so only damage could have saved such a score.
  claim every moves: Int {
    (result == some(moves)) == (@best.get(level.title) == moves and moves >= level.par)
  }

  best = try @best.get(level.title)
  if best < level.par { none } else { best }
}

pub fn Records.add_win(edit self, level: Level, moves: Int) {
  // Whatever was saved, a real win leaves a best score, and no worse a one.
  claim if moves >= level.par {
    @best_in(level) == min(moves, old @best_in(level) else moves)
  }

  claim every title: Text {
    title == level.title or @best.get(title) == old @best.get(title)
  }

  @best[level.title] = min(moves, @best_in(level) else moves)
}
