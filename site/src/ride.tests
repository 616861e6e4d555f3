import math { pi }
import ./approach { half_canal, road_width }
import ./choice { Choice }
import ./helpers { picked_move }
import ./layout { Leg }
import ./tide_levels
import ./tour_levels

// Half the length of a bicycle, and half the length of a barge.
const half_bicycle = 20.0
const half_barge = 50.0

// Checks every frame of one move.
fn watch(before: Circuit, move: Move) {
  ride = Ride(before, move)
  everyone = scene.at_rest(before).cyclists.map(it => it.rider)
  var previous = scene.at_rest(before)
  for frame in 0..=60 {
    now = ride.scene_at(ride.duration() * F64(frame) / 60.0)
    expect now.cyclists.map(it => it.rider) == everyone
    for i, cyclist in now.cyclists {
      point = cyclist.spot.point()
      expect point.distance_to(previous.cyclists[i].spot.point()) < 75.0
      expect now.cyclists[..i].all(other => other.spot.point().distance_to(point) > 20.0)
      for crossing in now.crossings {
        from_deck = point.distance_to(Spot { along: crossing.along }.point())
        expect crossing.lift == 0.0 or from_deck > half_canal + half_bicycle
      }
    }

    for crossing in now.crossings {
      boat = crossing.boat else continue
      expect crossing.lift == 1.0 or boat.out.abs() > half_barge + road_width / 2.0
    }

    previous = now
  }

  for cyclist in scene.at_rest(before.after(move)).cyclists {
    expect spot_of(cyclist.rider, previous).point().distance_to(cyclist.spot.point()) < 0.01
  }
}

test "nobody jumps, collides or rides over open water" (choice: Choice, picks: [u8; 10]) {
  set_time_limit(120s)
  var circuit = layout.set_out(choice.level().legs)
  for pick in picks {
    move = picked_move(circuit, pick)
    watch(circuit, move)
    circuit = circuit.after(move)
  }
}

test "the leader of a crowd stops squarely in a lane that's close by" {
  var circuit = layout.set_out(tour_levels.tour[9].legs)
  for (raise, lower) in [(2, 1), (1, 2), (3, 1), (0, 3), (4, 0), (1, 4), (0, 1)] {
    watch(circuit, Move { raise, lower })
    circuit = circuit.after(Move { raise, lower })
  }
}

// Games seldom crowd everyone onto one stretch, so this sets out every such crowd directly.
test "a crowd of any size rides smoothly into lanes of any length, and out again" {
  set_time_limit(120s)
  (bridge_count, crowd) = each((3, 12), (4, 12), (5, 9))
  length = each(1..=4)
  for size in 1..=crowd {
    var legs = List.filled(bridge_count, Leg { lanes: (3, length) })
    legs[0].riders = "T".repeat(size)
    legs[1].is_up = true
    start = layout.set_out(legs)
    for move in start.moves() { watch(start, move) }
    watch(start.after(Move { raise: 0, lower: 1 }), Move { raise: 2, lower: 0 })
  }
}

test "the lanes are seen to leave one after another" {
  waiting = layout.set_out(tour_levels.tour[0].legs).after(Move { raise: 0, lower: 1 })
  ride = Ride(waiting, Move { raise: 2, lower: 0 })
  var crossed = List<Int>()
  for frame in 0..300 {
    for cyclist in ride.scene_at(F64(frame) / 60.0).cyclists {
      is_over = cyclist.spot.along > Approach(waiting, 0).bridge
      if is_over and not crossed.has(cyclist.rider.id) { crossed.push(cyclist.rider.id) }
    }
  }

  expect crossed == [0, 3, 1, 4, 2, 5]
}

test "a barge keeps its count through a ride, and sails off just when it passes" (
  choice: Choice,
  picks: [u8; 8],
) {
  var circuit = layout.set_out(choice.level().legs)
  for pick in picks {
    move = picked_move(circuit, pick)
    ride = Ride(circuit, move)
    circuit = circuit.after(move)
    (middle, end) = (ride.scene_at(ride.duration() / 2.0), ride.scene_at(ride.duration()))
    for at, bridge in circuit.bridges {
      count = if bridge.barge is :coming(moves_away) | :tide_coming(moves_away, _) {
        moves_away
      } else {
        0
      }

      for now in [middle, end, scene.at_rest(circuit)] {
        expect (now.crossings[at].boat?.moves_away else 0) == count
      }

      is_in_sight = end.crossings[at].boat is some(boat) and boat.out < scene.horizon - 0.01
      expect is_in_sight == not bridge.barge.is_clear()
      expect end.crossings[at].lift == if bridge.is_up { 1.0 } else { 0.0 }
    }
  }
}

test "a tide barge that's missed backs out of its canal and turns, while everybody still rides" {
  before = layout.set_out(tide_levels.tour[0].legs).after(Move { raise: 0, lower: 1 })
  watch(before, Move { raise: 2, lower: 0 })
  ride = Ride(before, Move { raise: 2, lower: 0 })
  boats = List.filled_by(61, frame => {
    ride.scene_at(ride.duration() * F64(frame) / 60.0).crossings[3].boat else panic("it vanished")
  })

  expect (boats[0].out, boats[0].turn, boats[60].out, boats[60].turn) == (-140.0, 0.0, -262.0, pi)
  for frame in 1..=60 {
    (last, now) = (boats[frame - 1], boats[frame])
    expect now.is_tide and 0.0 <= last.out - now.out < 15.0 and 0.0 <= now.turn - last.turn < 0.4

    // The basin begins 223 units inside the road.
    expect now.turn == 0.0 or now.out < -223.0
  }
}
