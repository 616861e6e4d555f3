// Where things are around one bridge: its lanes, its side path, and the places where riders stop.
import ./circuit { Circuit }
import ./track { Spot, ease }

pub const half_canal = 31.0
pub const road_width = 46.0
pub const lane_width = 29.0
pub const side_path_out = -64.0

// The length of road that a rider takes up.
pub const rider_room = 44.0

// These are measured along the road from the middle of the bridge.
const first_place = -94.0
const side_path_end = 116.0

// `bridge` is how far along the road the bridge is, and `span` is the distance between bridges.
pub data Approach { bridge: F64, span: F64, lane_length: Int }

pub fn Approach.new(circuit: Circuit, at: Int) -> Approach {
  span = track.lap / F64(circuit.bridges.size)
  Approach { bridge: 110.0 + span * F64(at), span, lane_length: circuit.bridges[at].lanes.length }
}

pub fn Approach.place_in_lane(self, lane: Int, place: Int) -> Spot {
  Spot { along: @bridge + first_place - rider_room * F64(place), out: lane_width * F64(lane) }
}

// Where the lanes and the side path leave the road.
pub fn Approach.fork(self) -> F64 { @place_in_lane(0, @lane_length - 1).along - 72.0 }

// Where the side path comes back to it.
pub fn Approach.rejoin(self) -> F64 { @bridge + side_path_end }

// Where a rider stops on the stretch that leads here. A group that's too long for single file
// closes up, with every other rider a little to the side.
pub fn Approach.place_on_road(self, position: Int, group_size: Int) -> Spot {
  room = @fork() - (@rejoin() - @span)
  gap = min(rider_room, room / F64(max(group_size - 1, 1)))
  sidestep = if gap >= 40.0 { 0.0 } else if position % 2 == 0 { 12.0 } else { -12.0 }
  Spot { along: @fork() - gap * F64(position), out: sidestep }
}

// The ways past a bridge. The nearest lane is the road itself.
pub type Route = lane(Int) | side_path

pub fn Approach.on_route(self, route: Route, along: F64) -> Spot {
  out = match route {
    :lane(lane) => {
      opening = ease(along, @fork(), @fork() + 58.0)
      closing = ease(along, @bridge + first_place + 6.0, @bridge - half_canal + 2.0)
      lane_width * F64(lane) * (opening - closing)
    }
    :side_path => {
      leaving = ease(along, @fork(), @fork() + 84.0)
      side_path_out * (leaving - ease(along, @bridge + half_canal + 4.0, @rejoin()))
    }
  }

  Spot { along, out }
}
