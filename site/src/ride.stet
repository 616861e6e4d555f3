// One move, played out over a few seconds. First the bridges swing, and then everybody rides.
//
// The riders who reach one bridge form a file, in the order that the rules gave them. The file
// moves at a steady speed, and each rider stands still until their place in it comes by.
import ./approach { Approach, Route, rider_room }
import ./bridge { Passage }
import ./circuit { Circuit, Move }
import ./riders { Rider }
import ./scene { Boat, Crossing, Cyclist, Scene }
import ./track { Spot, ease }

const swing_seconds = 0.45
const barge_seconds = 1.7
const speed = 600.0

// The distance over which a rider gets up to speed, or comes to a stop.
const run_up = 130.0

// `delay` is how far the file moves before this rider sets off.
data Trip { rider: Rider, approach: Approach, route: Route, from: Spot, to: Spot, delay: F64 }

pub type Ride { first: Scene, last: Scene, trips: List<Trip> }

pub fn Ride.new(before: Circuit, move: Move) -> Ride {
  var ride = Ride {
    first: scene.at_rest(before),
    last: scene.at_rest(before.after(move)),
    trips: [],
  }

  for at in 0..before.bridges.size { ride.add_file(before, at, before.passage(at, move)) }
  ride
}

fn Ride.add_file(edit self, before: Circuit, at: Int, passage: Passage) {
  approach = Approach(before, at)
  file = if passage.bridge.is_up { before.stretches[at] } else { passage.over_deck }
  var next_place = approach.bridge
  for rider in file {
    from = spot_of(rider, @first)
    var to = spot_of(rider, @last)
    if to.along < from.along { to.along += track.lap }
    place = min(from.along, next_place)
    next_place = place - rider_room
    route = route_of(rider, before, at, passage)
    @trips.push(Trip { rider, approach, route, from, to, delay: from.along - place })
  }
}

fn spot_of(rider: Rider, among: Scene) -> Spot {
  among.cyclists.first_where(it => it.rider == rider)?.spot else panic("no rider is ever lost")
}

// A rider who isn't joining a lane or leaving one keeps to the road, which is lane 0.
fn route_of(rider: Rider, before: Circuit, at: Int, passage: Passage) -> Route {
  if passage.by_side_path.has(rider) { return :side_path }
  lanes = if passage.bridge.is_up { passage.bridge.lanes } else { before.bridges[at].lanes }
  :lane(lanes.queues.find_where(queue => queue.has(rider)) else 0)
}

pub fn Ride.duration(self) -> F64 {
  var seconds = barge_seconds
  for trip in @trips {
    seconds = max(seconds, (trip.delay + trip.to.along - trip.from.along + run_up) / speed)
  }

  swing_seconds + seconds
}

pub fn Ride.scene_at(self, seconds: F64) -> Scene {
  riding = max(seconds - swing_seconds, 0.0)
  cyclists = @first.cyclists.map(still => {
    @trips.first_where(it => it.rider == still.rider)?.cyclist(speed * riding) else still
  })

  crossings = List.filled_by(@first.crossings.size, at => {
    (from, to) = (@first.crossings[at], @last.crossings[at])
    lift = from.lift + (to.lift - from.lift) * ease(seconds, 0.0, swing_seconds)
    Crossing { along: from.along, lift, boat: sail(from.boat, to.boat, riding / barge_seconds) }
  })

  Scene { cyclists, crossings }
}

// The rider, once the file has moved by `moved`.
fn Trip.cyclist(self, moved: F64) -> Cyclist {
  length = @to.along - @from.along
  distance = gently(moved - @delay) - gently(moved - @delay - length)
  spot = @spot_after(distance)
  turn = -(@spot_after(distance + 6.0).out - @spot_after(distance - 6.0).out).atan2(12.0)
  Cyclist { rider: @rider, spot, turn, distance }
}

// Like max(x, 0), but with the corner rounded off.
fn gently(x: F64) -> F64 {
  if x <= 0.0 { 0.0 } else if x < run_up { x * x / (2.0 * run_up) } else { x - run_up / 2.0 }
}

// In a crowded group, riders stand a little off their route. That fades out as they spread apart.
fn Trip.spot_after(self, distance: F64) -> Spot {
  along = @from.along + distance
  first_step = @from.out - @approach.on_route(@route, @from.along).out
  last_step = @to.out - @approach.on_route(@route, @to.along).out
  fade = min(90.0, @to.along - @from.along)
  sidestep = first_step * (1.0 - ease(distance, 20.0, fade))
    + last_step * ease(along, @to.along - fade, @to.along - 20.0)
  Spot { along, out: @approach.on_route(@route, along).out + sidestep }
}

// A barge that has gone by the end of the move gathers speed and sails off the map. One that has
// turned back goes astern into the basin, and swings round there.
fn sail(from: Boat?, to: Boat?, progress: F64) -> Boat? {
  start = try from
  part = min(progress, 1.0)
  end = to else return Boat {
    out: start.out + (scene.horizon - start.out) * part * part,
    is_tide: start.is_tide,
    wake: part.sqrt(),
  }

  arrival = if end.turn == start.turn { 1.0 } else { 0.5 }
  out = start.out + (end.out - start.out) * ease(part, 0.0, arrival)
  Boat { ..end, out, turn: start.turn + (end.turn - start.turn) * ease(part, 0.4, 1.0) }
}
