// The water and the paths, which stay the same for a whole level.
import ../approach { Approach, half_canal, lane_width, rider_room, road_width }
import ../circuit { Circuit }
import ../track { Spot }
import ./brush { Brush }

pub const grass = "#9cc27a"
pub const water = "#4f9fb0"
pub const basin_radius = 112.0

const quay = "#d9cdb0"
const paving = "#f7efdc"
const verge = "#7fa765"
const gravel = "#d8b98a"

// The water goes on last, so that it cuts the paths off cleanly at each bank.
pub fn paint(brush: Brush, circuit: Circuit) {
  paint_canals(brush, circuit, quay, 8.0)
  paint_paths(brush, circuit)
  paint_canals(brush, circuit, "#3b8192", 0.0)
  paint_canals(brush, circuit, water, -4.0)
}

// The basin, and a canal from it to each bridge and on to the horizon.
fn paint_canals(brush: Brush, circuit: Circuit, color: Str, margin: F64) {
  reach = basin_radius + margin
  brush.box(color, 0.0, 0.0, 2.0 * (track.half_straight + reach), 2.0 * reach, corner: reach)
  for at in 0..circuit.bridges.size {
    mouth = Spot { along: Approach(circuit, at).bridge, out: 50.0 - track.radius }
    brush.at_spot(mouth, () => brush.box(color, 0.0, -1000.0, 2.0 * (half_canal + margin), 2000.0))
  }
}

fn paint_paths(brush: Brush, circuit: Circuit) {
  for at, bridge in circuit.bridges {
    approach = Approach(circuit, at)
    lane_count = bridge.lanes.queues.size
    paint_side_path(brush, approach)
    paint_road(brush, approach, lane_count, verge, 6.0)
  }

  for at, bridge in circuit.bridges {
    approach = Approach(circuit, at)
    paint_road(brush, approach, bridge.lanes.queues.size, paving, 0.0)
    paint_arrows(brush, approach)
    for lane in 0..bridge.lanes.queues.size {
      for place in 0..bridge.lanes.length {
        paint_place(brush, approach.place_in_lane(lane, place))
      }
    }
  }
}

fn paint_side_path(brush: Brush, approach: Approach) {
  for (color, width) in [(verge, 28.0), (gravel, 23.0)] {
    brush.trail(
      color,
      width,
      approach.fork(),
      approach.rejoin(),
      it => approach.on_route(:side_path, it),
    )
  }
}

// One stretch of road, from the canal before it to its own.
fn paint_road(brush: Brush, approach: Approach, lane_count: Int, color: Str, margin: F64) {
  (start, end) = (approach.bridge - approach.span, approach.bridge)
  for lane in 0..lane_count {
    brush.trail(color, road_width + margin, start, end, it => approach.on_route(:lane(lane), it))
  }
}

fn paint_arrows(brush: Brush, approach: Approach) {
  var along = approach.fork() - 22.0
  while along > approach.rejoin() - approach.span {
    brush.at_spot(Spot { along }, () => {
      brush.line("#e2d5b6", 3.5, (-4.0, -8.0), (4.0, 0.0))
      brush.line("#e2d5b6", 3.5, (-4.0, 8.0), (4.0, 0.0))
    })

    along -= 2.0 * rider_room
  }
}

fn paint_place(brush: Brush, spot: Spot) {
  brush.at_spot(spot, () => {
    brush.box("#e6d9b9", 0.0, 0.0, rider_room - 5.0, lane_width - 5.0, corner: 6.0)
    brush.outline("#b7a47a", 1.5)
  })
}
