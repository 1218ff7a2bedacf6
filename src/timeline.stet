// The machine's clock, and the belt's. Belt time is how long the belt has run, so it stands still
// during a stop. Journeys are planned in belt time, and so a stop changes none of them.
import ./sizes { belt_length, travel_time }

pub data Stop { began: Int, length: Int }

data RecentStop { belt_time: Int, length: Int }

pub type Timeline {
  pub readonly now: Int = 0,
  pub readonly belt_time: Int = 0,
  pub readonly stopped_at: Int? = none,                        // when the present stop began
  recent: List<RecentStop> = [],                               // those that time_of may still need
  pub readonly stops: ProofOnly<List<Stop>> = proof_only([]),  // all that have ended
}
  // The two clocks differ by just the stops.
  claim (@stopped_at else @now) == @belt_time + @stops.sum(stop => stop.length)
  claim (@stopped_at else @now) <= @now
  claim every stop in @stops { stop.length >= 0 and stop.began <= (@stopped_at else @now) }

  // Whenever something was due, it doesn't happen while the belt stands.
  claim every due: Int {
    every stop in @stops {
      not (stop.began < delayed(due, @stops) <= stop.began + stop.length)
    }
  }

  // Forgetting the older stops changes no time within the belt's last 10 m.
  claim every stop in @recent { stop.belt_time <= @belt_time and stop.length >= 0 }
  claim every due: Int {
    if due > @belt_time - 10_000 {
      delayed(due, @stops) == due + @stops.sum(stop => stop.length) - stood_since(due, @recent)
    }
  }

// When something really happens, given when it was due on a belt that never stops. Each stop delays
// it by the stop's length, unless it was due by the stop's first moment.
pub spec fn delayed(due: Int, stops: [Stop]) -> Int {
  last = stops.last() else return due
  time = delayed(due, stops[..stops.size - 1])
  if time > last.began { time + last.length } else { time }
}

pub proof fn keeps_order(stops: [Stop]) {
  require every stop in stops { stop.length >= 0 }
  claim every sooner: Int {
    every later: Int {
      if sooner < later { delayed(sooner, stops) < delayed(later, stops) }
    }
  }

  if not stops.is_empty() { keeps_order(stops[..stops.size - 1]) }
}

spec fn stood_since(due: Int, recent: [RecentStop]) -> Int {
  recent.sum(stop => if stop.belt_time >= due { stop.length } else { 0 })
}

pub fn Timeline.new() -> Timeline { Timeline {} }

pub fn Timeline.is_stopped(self) -> Bool { @stopped_at is not none }

pub fn Timeline.downtime(self) -> Int { @now - @belt_time }

// When the belt will reach this belt time, if it runs from now on without stopping.
pub fn Timeline.forecast(self, due: Int) -> Int { due + @downtime() }

// When the belt first reached this belt time, which has to be within its last 10 m.
pub fn Timeline.time_of(self, due: Int) -> Int {
  claim if not @is_stopped() and due > @belt_time - 10_000 { result == delayed(due, @stops) }

  @forecast(due) - @recent.sum(stop => if stop.belt_time >= due { stop.length } else { 0 })
}

pub fn Timeline.set_time(edit self, now: Int) {
  proved require now >= @now

  if not @is_stopped() { @belt_time += now - @now }
  @now = now
}

pub fn Timeline.stop(edit self) {
  proved require not @is_stopped()

  @stopped_at = @now
}

// Returns the stop's length.
pub fn Timeline.resume(edit self) -> Int {
  proved require @is_stopped()

  began = @stopped_at.take() else panic("the belt is stopped")
  length = @now - began
  horizon = @belt_time - travel_time(belt_length)
  @recent.retain(stop => stop.belt_time > horizon)
  @recent.push(RecentStop { belt_time: @belt_time, length })
  @stops = proof_only(@stops + [Stop { began, length }])
  length
}
