// Makes a level with tide barges from a seed. It takes one of dealing.stet's walks, and times the
// barges so that the walk would have let them through.
import random { Rng }
import ./bridge { Barge }
import ./dealing { Recipe, Walk }
import ./layout { Leg }
import ./level { Level }
import ./solver

const lowest_par = 5

// A hint may have to try every game as long as par, and has a second to do it in. So the walk is
// shorter where a move has six choices. Five bridges leave road for only nine riders.
const recipes: List<Recipe> = [
  Recipe { bridges: 4, bridges_up: 1, moves: 7, club_size: 3 },
  Recipe { bridges: 4, bridges_up: 1, moves: 7, club_size: 4 },
  Recipe { bridges: 4, bridges_up: 2, moves: 7, club_size: 3 },
  Recipe { bridges: 5, bridges_up: 1, moves: 7, club_size: 3 },
  Recipe { bridges: 5, bridges_up: 2, moves: 6, club_size: 3 },
]

pub fn level(seed: Int, title: Str, advice: Str) -> Level {
  claim result.has_true_par() and 5 <= result.par <= 7

  var rng = random.new(seed)
  recipe = recipes[rng.below(recipes.size)]
  loop {
    walk = dealing.try_walk(recipe, edit rng) else continue
    if not dealing.is_well_mixed(layout.set_out(walk.legs)) { continue }
    legs = with_barges(walk, edit rng)

    // There may be a shorter way than the one that was walked.
    win = solver.shortest_win(layout.set_out(legs), recipe.moves) else panic("the walk itself wins")
    if win.size >= lowest_par { return Level { title, advice, par: win.size, legs } }
  }
}

// Two bridges get a tide barge. A third may get a barge too, of either kind.
fn with_barges(walk: Walk, edit rng: Rng) -> List<Leg> {
  var legs = walk.legs
  raised = List.filled_by(legs.size, at => at).filter(at => walk.moves.any(it => it.raise == at))
  count = min(2 + rng.below(2), raised.size)
  for order, at in rng.sample(raised, count) {
    turns = List.filled_by(walk.moves.size, turn => turn).filter(it => walk.moves[it].raise == at)
    turn = turns[rng.below(turns.size)]
    legs[at].barge = if order < 2 or rng.below(2) == 0 {
      tide_barge_for(turn, edit rng)
    } else {
      dealing.barge_for(turn)
    }
  }

  legs
}

// It's at its bridge for move `turn`, counting from 0, which may come anywhere in its wait.
fn tide_barge_for(turn: Int, edit rng: Rng) -> Barge {
  wait = 1 + rng.below(3)
  away = turn - rng.below(min(wait, turn + 1))
  if away == 0 { :tide_waiting(wait) } else { :tide_coming(away, wait) }
}
