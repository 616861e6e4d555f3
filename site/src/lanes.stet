// The waiting lanes in front of a bridge. Other files can't write to a lane, so `join` is the only
// way into one, and `release` is the only way out.
import ./riders { Rider }

// The road has room beside it for three lanes of four.
pub type LaneCount = Int where 1 <= it <= 3
pub type LaneLength = Int where 1 <= it <= 4

// The nearest lane comes first, and so does the rider at the front of each.
pub type Lanes { pub readonly queues: List<List<Rider>>, pub readonly length: LaneLength }
  claim 1 <= @queues.size <= 3
  claim every queue in @queues { queue.size <= @length }

pub fn Lanes.new(count: LaneCount, length: LaneLength) -> Lanes {
  claim result.queues.size == count and result.length == length and result.is_empty()

  Lanes { queues: List.filled(count, List<Rider>()), length }
}

pub fn Lanes.is_empty(self) -> Bool {
  claim result == (@queues.sum(queue => queue.size) == 0)

  @queues.all(queue => queue.is_empty())
}

// How many more riders the lanes could hold.
pub spec fn Lanes.free_places(self) -> Int { @queues.sum(queue => @length - queue.size) }

pub fn Lanes.has_room(self) -> Bool {
  claim result == (@free_places() > 0)

  @queues.any(queue => queue.size < @length)
}

// How many times `rider` is to be found in the lanes.
pub spec fn Lanes.count_of(self, rider: Rider) -> Int {
  @queues.sum(queue => queue.count_of(rider))
}

// The lanes once `rider` has gone to the back of the first that no other is shorter than.
pub spec fn joined(queues: [[Rider]], rider: Rider) -> [[Rider]] {
  opaque

  lane = queues.find_where(queue => every other in queues { queue.size <= other.size })
    else return queues
  queues[..lane] + [queues[lane] + [rider]] + queues[lane + 1..]
}

// The lanes once `riders` have joined them one at a time, leader first.
pub spec fn lined_up(queues: [[Rider]], riders: [Rider]) -> [[Rider]] {
  last = riders.last() else return queues
  joined(lined_up(queues, riders[..riders.size - 1]), last)
}

// Returns the lane that the rider joined.
pub fn Lanes.join(edit self, rider: Rider) -> ignorable Int {
  proved require @has_room()
  spec before = old @queues
  claim 0 <= result < before.size and @queues.size == before.size and @length == old @length

  // No lane was shorter, and every nearer one was longer.
  claim every queue in before { before[result].size <= queue.size }
  claim every lane in 0..result { before[result].size < before[lane].size }

  // The rider goes to the back, and nobody else moves.
  claim @queues[result] == before[result] + [rider]
  claim every lane, queue in before { lane == result or @queues[lane] == queue }
  claim @queues == joined(before, rider) and @free_places() == old @free_places() - 1
  claim every other: Rider {
    @count_of(other) == old @count_of(other) + Int(other == rider)
  }

  var shortest = 0
  for lane in 1..@queues.size {
    if @queues[lane].size < @queues[shortest].size { shortest = lane }
  }

  @queues[shortest].push(rider)
  shortest
}

// Everyone who's waiting, in the order that they'll leave: lane by lane, each from front to back.
pub fn Lanes.leaving_order(self) -> List<Rider> {
  claim result == @queues.flat_map(queue => queue)
  claim every rider: Rider { result.count_of(rider) == @count_of(rider) }

  var leaving = List<Rider>()
  for queue in @queues { leaving.extend(queue) }
  leaving
}

pub fn Lanes.release(edit self) -> List<Rider> {
  claim result == old @queues.flat_map(queue => queue)
  claim @is_empty() and @queues.size == old @queues.size and @length == old @length

  leaving = @leaving_order()
  for edit queue in @queues { queue.clear() }
  leaving
}
