// Makes a level with ordinary barges from a seed, by one of dealing.stet's walks.
import random { Rng }
import ./dealing { Recipe, Walk }
import ./layout { Leg }
import ./level { Level }
import ./solver

const barge_count = 2
const walk_length = 6
const lowest_par = 4

pub fn level(seed: Int, title: Str, advice: Str) -> Level {
  claim result.has_true_par() and lowest_par <= result.par <= walk_length

  var rng = random.new(seed)
  recipe = Recipe { bridges: 4, bridges_up: 1, moves: walk_length, club_size: 3 + rng.below(2) }
  loop {
    legs = with_barges(dealing.try_walk(recipe, edit rng) else continue, edit rng)
    start = layout.set_out(legs)
    if not dealing.is_well_mixed(start) { continue }

    // There may be a shorter way than the one that was walked.
    win = solver.shortest_win(start, walk_length) else panic("the walk itself wins")
    if win.size >= lowest_par { return Level { title, advice, par: win.size, legs } }
  }
}

// Each barge arrives just in time for one of the closures.
fn with_barges(walk: Walk, edit rng: Rng) -> List<Leg> {
  var legs = walk.legs
  for _ in 0..barge_count {
    turn = rng.below(walk_length)
    legs[walk.moves[turn].raise].barge = dealing.barge_for(turn)
  }

  legs
}
