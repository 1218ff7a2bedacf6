// The loads that are in transit, and when each has its turn on the lanes. In belt time, a load's
// whole journey is known as soon as it's fed.
import ./cloth { Load }
import ./sizes { lane_count, lane_width, travel_time }
import ./stackers { PieceId }
import ./timeline { Timeline }

// The beams need this much empty belt between loads.
const gap = 200

pub type Lane = Int where 1 <= it <= lane_count

// One load's journey, in belt time. Its pieces are numbered up from `first_piece`.
pub type Journey {
  pub readonly first_piece: PieceId,
  pub readonly load: Load,
  pub readonly first_lane: Lane,
  pub readonly last_lane: Lane,
  pub readonly enters: Int,  // when its first corner reaches the beams
  pub readonly leaves: Int,  // when its last corner reaches the end of the belt
}
  // It has just the lanes that it covers, for as long as any of it is on the belt.
  claim (@last_lane - @first_lane) * 800 < @load.width() <= (@last_lane - @first_lane + 1) * 800
  claim @leaves == @enters + 10_000 + @load.extent()

pub spec fn Journey.carries(self, piece: Int) -> Bool {
  @first_piece <= piece < @first_piece + @load.layers.size
}

// The journeys are in the order that they were fed.
pub type Conveyor {
  pub readonly clock: Timeline = Timeline.new(),
  pub readonly journeys: List<Journey> = [],
}
  claim every later in 0..@journeys.size {
    every earlier in 0..later {
      is_safe_behind(@journeys[earlier], @journeys[later], @journeys[later].enters)
    }
  }

  // No load is carried past the end of the belt.
  claim every journey in @journeys { journey.leaves >= @clock.belt_time }

// Whether `journey` may enter at this time, given one that was fed before it. In a lane that they
// share, a wide load waits until the other has left, and a narrow one until it's 200 mm behind.
spec fn is_safe_behind(ahead: Journey, journey: Journey, time: Int) -> Bool {
  if ahead.last_lane < journey.first_lane or journey.last_lane < ahead.first_lane { return true }
  if journey.last_lane > journey.first_lane {
    time >= ahead.leaves
  } else {
    time >= ahead.leaves - 9800
  }
}

pub fn Conveyor.new() -> Conveyor { Conveyor {} }

pub spec fn Conveyor.pieces(self) -> Int { @journeys.sum(journey => journey.load.layers.size) }

pub spec fn Conveyor.times_carried(self, piece: Int) -> Int {
  @journeys.count(journey => journey.carries(piece))
}

// The load would hang over the right edge of the belt.
pub data OffTheBelt {}

// Lines a load up behind the others in its lanes. Its left edge is at the left of `lane`.
pub fn Conveyor.add(edit self, first_piece: PieceId, take load: Load, lane: Lane) -> Journey {
  claim fails == ((lane - 1) * 800 + (old load).width() > 3200)
  claim if fails { @journeys == old @journeys } else { @journeys == old @journeys + [result] }
  claim if succeeds {
    result.load == old load and result.first_piece == first_piece and result.first_lane == lane
  }

  // It enters as soon as it safely can, so loads in other lanes never hold it up.
  claim if succeeds {
    result.enters == @clock.belt_time
      or (result.enters > @clock.belt_time
        and any ahead in old @journeys { not is_safe_behind(ahead, result, result.enters - 1) })
  }

  last_lane = Lane.of(lane + load.width().ceil_div(lane_width) - 1) else fail OffTheBelt {}
  enters = @earliest_time_to_enter(lane, last_lane)
  leaves = enters + travel_time(sizes.belt_length + load.extent())
  journey = Journey { first_piece, load, first_lane: lane, last_lane, enters, leaves }
  @journeys.push(journey)
  journey
}

fn Conveyor.earliest_time_to_enter(self, first_lane: Lane, last_lane: Lane) -> Int {
  is_wide = last_lane > first_lane
  var time = @clock.belt_time
  for ahead in @journeys {
    if ahead.first_lane <= last_lane and first_lane <= ahead.last_lane {
      time = max(time, ahead.frees_lanes_at(is_wide))
    }
  }

  time
}

fn Journey.frees_lanes_at(self, is_for_wide_load: Bool) -> Int {
  if is_for_wide_load { @leaves } else { @leaves - travel_time(sizes.belt_length - gap) }
}

// Whether this load is at the end of the belt, and none that was fed before it is.
pub spec fn Conveyor.is_due(self, at: Int) -> Bool {
  0 <= at < @journeys.size
    and @journeys[at].leaves == @clock.belt_time
    and every earlier in 0..at { @journeys[earlier].leaves > @clock.belt_time }
}

// Lets time pass until `now`, or just until a load is due to leave, and then returns its position.
// In a tie, that's the one that was fed first.
pub fn Conveyor.run_to_arrival(edit self, now: Int) -> Size? {
  proved require now >= @clock.now

  // No load gives up its lanes early, and only a stop keeps one that has arrived from leaving.
  claim if result is some(at) {
    @is_due(at) and not @clock.is_stopped() and old @clock.now <= @clock.now <= now
  } else {
    @clock.now == now
      and (@clock.is_stopped() or @journeys.all(journey => journey.leaves > @clock.belt_time))
  }

  if not @clock.is_stopped() and @next_to_leave() is some(first) {
    arrives = @clock.forecast(@journeys[first].leaves)
    if arrives <= now {
      @clock.set_time(arrives)
      return first
    }
  }

  @clock.set_time(now)
  none
}

pub fn Conveyor.next_to_leave(self) -> Size? { @journeys.find_min_by(journey => journey.leaves) }

pub fn Conveyor.take_arrival(edit self, at: Size) -> Journey {
  proved require @is_due(at) and not @clock.is_stopped()
  claim @pieces() + result.load.layers.size == old @pieces()

  // The others stay as they were.
  claim identical(result, (old @journeys)[at]) and identical(@journeys, (old @journeys).without(at))
  claim every piece: Int {
    @times_carried(piece) + Int(result.carries(piece)) == old @times_carried(piece)
  }

  @journeys.remove(at)
}

pub fn Conveyor.stop(edit self) {
  proved require not @clock.is_stopped()

  @clock.stop()
}

// Returns the stop's length.
pub fn Conveyor.resume(edit self) -> Int {
  proved require @clock.is_stopped()

  @clock.resume()
}
