// The dealing that both kinds of scramble share. A random deal is hardly ever winnable in a few
// moves, so this works backward: it walks through some moves with riders who have no club yet, and
// then gives out the jerseys so that those moves would have won.
//
// A saved game or a link only names its scramble's seed. So all dealing draws only by `below` and
// `sample`, which Stet keeps the same from one release to the next.
import random { Rng }
import ./bridge { Barge }
import ./circuit { Circuit, Move }
import ./goal
import ./lanes { LaneCount, LaneLength }
import ./layout { Leg }
import ./riders { Club, Rider }

const lane_shapes: List<(LaneCount, LaneLength)> = [(2, 2), (2, 3), (3, 2), (3, 1), (1, 3), (2, 4)]

// `moves` is the length of the walk.
pub data Recipe { bridges: Int, bridges_up: Int, moves: Int, club_size: Int }

// A circuit that has no barges yet, and the moves that win it.
pub data Walk { legs: List<Leg>, moves: List<Move> }

// Returns none if the walk doesn't end in a position that could be a win.
pub fn try_walk(recipe: Recipe, edit rng: Rng) -> Walk? {
  club_size = recipe.club_size
  var legs = without_clubs(recipe, edit rng)
  start = layout.set_out(legs)
  var end = copy start, walked = List<Move>()
  for _ in 0..recipe.moves {
    moves = end.moves()
    move = moves[rng.below(moves.size)]
    end = end.after(move)
    walked.push(move)
  }

  if end.bridges.any(bridge => not bridge.lanes.is_empty()) { return none }
  if end.stretches.any(group => group.size % club_size != 0) { return none }
  give_jerseys(edit legs, start, end.stretches.flat_map(group => group), club_size, edit rng)
  Walk { legs, moves: walked }
}

pub fn is_well_mixed(circuit: Circuit) -> Bool {
  rider_count = circuit.stretches.sum(group => group.size)
  bunch_count = circuit.stretches.sum(group => goal.bunches(group).size)
  bunch_count * 3 > rider_count * 2 and not Club.all.any(club => goal.is_together(circuit, club))
}

// An ordinary barge that arrives just in time for move `turn`, counting from 0.
pub fn barge_for(turn: Int) -> Barge {
  if turn == 0 { :waiting } else { :coming(turn) }
}

// Everyone starts as a Tulip, and about one in six is impatient.
fn without_clubs(recipe: Recipe, edit rng: Rng) -> List<Leg> {
  bridge_count = recipe.bridges
  var legs = rng.sample(lane_shapes, bridge_count).map(shape => Leg { lanes: shape })
  empty = rng.below(bridge_count)
  for _ in 0..recipe.club_size * Club.all.size {
    at = (empty + 1 + rng.below(bridge_count - 1)) % bridge_count
    legs[at].riders.add(if rng.below(6) == 0 { "t" } else { "T" })
  }

  while legs.count(leg => leg.is_up) < recipe.bridges_up {
    legs[rng.below(bridge_count)].is_up = true
  }

  legs
}

fn give_jerseys(
  edit legs: List<Leg>,
  start: Circuit,
  finish: [Rider],
  club_size: Int,
  edit rng: Rng,
) {
  clubs = rng.sample(Club.all, Club.all.size)
  for at, group in start.stretches {
    dressed = group.map(rider => {
      position = finish.find(rider) else panic("no rider is ever lost")
      Rider { ..rider, club: clubs[position / club_size] }
    })

    legs[at].riders = riders.to_letters(dressed)
  }
}
