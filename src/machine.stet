// The whole machine. It has no clock of its own, and moves only when it's told the time.
import ./audit { Origin }
import ./beams { Measurement }
import ./catalog { Catalog, Linen, StackHeight }
import ./cloth { Load }
import ./conveyor { Conveyor, Lane, Journey }
import ./folds
import ./identify
import ./names { LinenName }
import ./outfeed { Outfeed, Places }
import ./refusal { Refusal, refuse }
import ./reports {
  Folded, Reason, Report, packets_in, rejects_in, stacks_in, times_delivered, times_folded,
  times_rejected,
}
import ./stackers { Finished, Packet, Stackers }
import ./timeline { Timeline }
import ./verdict { Verdict }

// Each command copies the loads in transit, which takes about 20 microseconds at this limit.
const max_loads_in_transit = 1000

// The counts are of pieces. `stacked` includes those on stacks that aren't finished.
pub type Machine {
  pub readonly catalog: Frozen<Catalog> = Frozen.of(Catalog.empty()),
  pub readonly conveyor: Conveyor = Conveyor.new(),
  pub readonly stackers: Stackers = Stackers.new(),
  pub readonly outfeed: Outfeed = Outfeed.new(),
  pub readonly fed: Int = 0,
  pub readonly stacked: Int = 0,
  pub readonly rejected: Int = 0,
  pub readonly origins: ProofOnly<List<Origin>> = proof_only([]),  // of every piece so far
}
  // Pieces fed always equal pieces in transit, stacked and rejected.
  claim @fed == @conveyor.pieces() + @stacked + @rejected

  // Each number that was given out is in just one place, and no other number is anywhere.
  claim every piece: Int {
    @conveyor.times_carried(piece)
        + @stackers.times_held(piece)
        + times_delivered(@reported(), piece)
        + times_rejected(@reported(), piece)
      == Int(1 <= piece <= @fed)
  }

  // A piece has one FOLDED report if it has reached a stack, and otherwise none.
  claim every piece: Int {
    times_folded(@reported(), piece)
      == @stackers.times_held(piece) + times_delivered(@reported(), piece)
  }

  // A piece in transit is just as it was fed, and only heights have changed in the catalog since.
  claim @origins.size == @fed
  claim every journey in @conveyor.journeys {
    every piece in journey.first_piece..journey.first_piece + journey.load.layers.size {
      @origins.get(piece - 1) is some(origin)
        and identical(origin.journey, journey)
        and catalog.are_all_alike(origin.catalog.linens, @catalog.linens)
    }
  }

  // No piece is on another linen's stack, no open stack is full, and every report is true to what
  // was fed.
  claim every stack in @stackers.open { audit.is_of_one_kind(stack, @origins) }
  claim every stack in @stackers.open { audit.may_stay_open(stack, @origins, @catalog) }
  claim every report in @reported() { audit.is_true(report, @origins) }

  // Each report has the real times, going by the stops that were reported before it.
  claim audit.are_on_time(@reported(), @origins)
  claim audit.stops_in(@reported()) == @conveyor.clock.stops
  claim audit.stopped_at(@reported()) == @conveyor.clock.stopped_at

  // The belt stands only for lack of room on the outfeed.
  claim every method { old @stands_needlessly() or not @stands_needlessly() }
  claim if audit.present_stop(@reported())?.event is some(:stopped(piece)) {
    any at, journey in @conveyor.journeys { @conveyor.is_due(at) and journey.first_piece == piece }
  }

  // A stack is full by the height in force. This allows either catalog in a method that changes it,
  // so load_catalog also claims that it goes by the old heights, and set_height by the new one.
  claim every method {
    every at in (old @reported()).size..@reported().size {
      audit.has_right_height(@reported()[at], old @catalog)
        or (not identical(@catalog, old @catalog)
          and audit.has_right_cause(@reported()[at], @catalog))
    }
  }

  // The past is never rewritten to make those true.
  claim every method {
    (old @origins).is_prefix_of(@origins) and (old @reported()).is_prefix_of(@reported())
  }

pub fn Machine.new() -> Machine { Machine {} }

// Every report so far. A method makes a report by telling the outfeed, so the claims above leave no
// way to finish a stack that the outfeed doesn't hear of.
pub spec fn Machine.reported(self) -> [Report] { @outfeed.heard }

pub fn Machine.now(self) -> Int { @conveyor.clock.now }

pub fn Machine.in_transit(self) -> Int {
  claim @fed == result + @stacked + @rejected

  @conveyor.journeys.sum(journey => journey.load.piece_count())
}

// The pieces that have left the stackers.
spec fn Machine.delivered(self) -> Int { @stacked - @stackers.held() }

pub fn Machine.is_stopped(self) -> Bool { @conveyor.clock.is_stopped() }

// Whether a piece is due to leave, and there's no room for the stacks that it would finish.
pub spec fn Machine.is_held_up(self) -> Bool {
  any at, journey in @conveyor.journeys {
    @conveyor.is_due(at)
      and verdict.judge(@catalog.linens, journey.load) is :accept(entry, _)
      and @catalog.linens.get(entry) is some(linen)
      and not @outfeed.could_hold(@stackers.would_finish(linen.name, linen.stack_height))
  }
}

// This is only ever so on the way into resume_if_room.
spec fn Machine.stands_needlessly(self) -> Bool { @is_stopped() and not @is_held_up() }

spec fn Machine.has_load_free_to_leave(self) -> Bool {
  not @is_stopped()
    and not @is_held_up()
    and any at in 0..@conveyor.journeys.size { @conveyor.is_due(at) }
}

pub spec fn Machine.can_flush(self) -> Bool { @outfeed.could_hold(@stackers.open.size) }

pub spec fn Machine.has_room_to_set(self, name: LinenName, height: Int) -> Bool {
  @outfeed.could_hold(1) or every stack in @stackers.open {
    if stack.linen == name { stack.packets.size < height }
  }
}

// Whether every load that has reached the end of the belt has left, or else the belt has stopped.
pub spec fn Machine.is_up_to_date(self) -> Bool {
  // State claims that the belt is stopped exactly while it's held up. This half follows from the
  // definitions, but the prover doesn't find it within a function as large as State.answer.
  claim if result and @is_held_up() { @is_stopped() }

  @is_stopped()
    or every journey in @conveyor.journeys { journey.leaves > @conveyor.clock.belt_time }
}

// A name may mean something else in the new catalog, so this finishes the open stacks.
pub fn Machine.load_catalog(edit self, take linens: Catalog) -> List<Report> {
  claim succeeds == ((old @conveyor.journeys).is_empty() and old @can_flush())
  claim audit.are_quiet_in_stops(@reported(), (old @reported()).size)
  claim if succeeds { @catalog.linens == (old linens).linens }
  claim if succeeds {
    every report in result { audit.has_right_height(report, old @catalog) }
  }

  claim if succeeds { @reported() == old @reported() + result } else { identical(self, old self) }
  claim if succeeds {
    @stackers.open.is_empty() and @delivered() == old @delivered() + packets_in(result)
  }

  if not @conveyor.journeys.is_empty() { refuse(:busy, "pieces are in transit") }
  happened = @flush()
  @catalog = Frozen.of(linens)
  happened
}

// Finishes the linen's open stack if it's already that high. The piece that stopped the belt may
// need less room at the new height, and then the belt starts again at once.
pub fn Machine.set_height(edit self, name: LinenName, height: StackHeight) -> List<Report> {
  claim if not old @catalog.lists(name) {
    fails Refusal { code: :absent, .. }
  } else if not old @has_room_to_set(name, height) {
    fails Refusal { code: :blocked, .. }
  } else {
    succeeds and @catalog.is_with_height(old @catalog, name, height)
  }

  claim if succeeds { @reported() == old @reported() + result } else { identical(self, old self) }
  claim if succeeds {
    every report in result { audit.has_right_cause(report, @catalog) }
  }

  claim @now() == old @now() and if old @is_up_to_date() { @is_up_to_date() }

  // A stack that has reached the height is finished now, and whole.
  claim every stack in old @stackers.open {
    if succeeds and stack.linen == name and stack.packets.size >= height {
      result.first() is some(Report { at, event: :stack(done) })
        and at == @now()
        and done.stack == stack
        and done.cause is :full | :flushed
    }
  }

  claim if succeeds and result.any(report => report.event is :resumed(_)) {
    @conveyor.journeys.size < (old @conveyor.journeys).size
  }

  // Unless it starts the belt, it cuts no other stack short, and changes no stack's turn.
  claim if succeeds and not result.any(report => report.event is :resumed(_)) {
    @stackers.open
      == (old @stackers.open).filter(stack => stack.linen != name or stack.packets.size < height)
  }

  entry = @catalog.linens.find_where(linen => linen.name == name)
    else refuse(:absent, "{name} isn't in the catalog")

  var happened = List<Report>()
  if @stackers.find_as_high_as(name, height) is some(stack) {
    if not @outfeed.has_room_for(1) { refuse(:blocked, "the outfeed has no room for that stack") }
    happened.push(Report { at: @now(), event: :stack(@stackers.finish(stack, height)) })
  }

  @catalog.edit_value(linens => linens.set_height(entry, height))
  @outfeed.receive(happened)
  happened + @resume_if_room()
}

pub fn Machine.set_outfeed(edit self, places: Places) {
  claim succeeds == ((old @conveyor.journeys).is_empty() and (old @outfeed.waiting).is_empty())
  claim if succeeds { @outfeed.places == places } else { identical(self, old self) }

  if not @conveyor.journeys.is_empty() { refuse(:busy, "pieces are in transit") }
  if not @outfeed.waiting.is_empty() { refuse(:busy, "stacks are waiting") }
  @outfeed.set_places(places)
}

pub fn Machine.feed(edit self, take load: Load, lane: Lane) -> Journey {
  claim succeeds
    == ((old @conveyor.journeys).size < 1000 and (lane - 1) * 800 + (old load).width() <= 3200)
  claim @fed == old @fed + if succeeds { (old load).layers.size } else { 0 }
  claim if succeeds {
    result.first_piece == old @fed + 1
      and result.load == old load
      and result.first_lane == lane
      and @conveyor.journeys == old @conveyor.journeys + [result]
  }

  if @conveyor.journeys.size >= max_loads_in_transit {
    refuse(:full, "{max_loads_in_transit} loads are in transit")
  }

  journey = @conveyor.add(@fed + 1, load, lane) catch _ {
    refuse(:range, "that's too wide to start at lane {lane}")
  }

  @fed += journey.load.piece_count()
  @origins =
    proof_only(@origins + journey.load.layers.map(_ => Origin { journey, catalog: @catalog }))
  journey
}

// Finishes every open stack, however short.
pub fn Machine.flush(edit self) -> List<Report> {
  claim succeeds == old @can_flush()
  claim old @stands_needlessly() or audit.are_quiet_in_stops(@reported(), (old @reported()).size)
  claim if succeeds { @reported() == old @reported() + result } else { identical(self, old self) }
  claim if succeeds {
    @stackers.open.is_empty() and @delivered() == old @delivered() + packets_in(result)
  }

  if not @outfeed.has_room_for(@stackers.open.size) {
    refuse(:blocked, "the outfeed has no room for all the open stacks")
  }

  at = @now()
  happened = @stackers.flush()
    .map(stack => Report { at, event: :stack(Finished { stack, cause: :flushed }) })
  @outfeed.receive(happened)
  happened
}

// If that makes room for the piece that stopped the belt, the belt starts again at once.
pub fn Machine.take_stack(edit self, number: Int) -> List<Report> {
  claim if old @outfeed.is_waiting(number) {
    succeeds and @outfeed.taken == old @outfeed.taken + [number]
  } else {
    fails Refusal { code: :absent, .. } and identical(self, old self)
  }

  claim if succeeds { @reported() == old @reported() + result }
  claim audit.are_quiet_in_stops(@reported(), (old @reported()).size)
  claim @now() == old @now() and if old @is_up_to_date() { @is_up_to_date() }

  // The belt never starts only to stop again for the same piece.
  claim if succeeds and not result.is_empty() {
    @conveyor.journeys.size < (old @conveyor.journeys).size
  }

  @outfeed.take_stack(number)
  @resume_if_room()
}

// Starts a stopped belt, if there's now room for the piece that stopped it.
fn Machine.resume_if_room(edit self) -> List<Report> {
  claim not @stands_needlessly()
  claim audit.are_quiet_in_stops(@reported(), (old @reported()).size)
  claim @reported() == old @reported() + result
  claim @now() == old @now() and if old @is_up_to_date() { @is_up_to_date() }
  claim if result.first() is some(first) {
    old @is_stopped()
      and first.event is :resumed(_)
      and @conveyor.journeys.size < (old @conveyor.journeys).size
  } else {
    identical(self, old self)
  }

  if not @conveyor.clock.is_stopped() { return [] }
  held = @conveyor.next_to_leave() else panic("a piece stopped the belt")
  if @verdict_if_room(held) is none { return [] }

  length = @conveyor.resume()
  resumed: List<Report> = [Report { at: @conveyor.clock.now, event: :resumed(length) }]
  @outfeed.receive(resumed)
  resumed + @run_until(@now())
}

// Returns what happened on the way, in order.
pub fn Machine.run_until(edit self, now: Int) -> List<Report> {
  proved require now >= @now()

  // There's a report for each piece that's rejected, and for each that leaves the stackers.
  claim @rejected == old @rejected + rejects_in(result)
  claim @delivered() == old @delivered() + packets_in(result)
  claim @reported() == old @reported() + result
  claim audit.are_quiet_in_stops(@reported(), (old @reported()).size)

  // Nothing stays in transit once it has reached the end of the belt, unless that has stopped.
  claim @now() == now and @is_up_to_date()
  claim if old @has_load_free_to_leave() { @conveyor.journeys.size < (old @conveyor.journeys).size }

  var happened = List<Report>()
  loop {
    invariant if old @has_load_free_to_leave() {
      identical(self, old self) or @conveyor.journeys.size < (old @conveyor.journeys).size
    }

    happened.append(@finish_next_journey(now) else return happened)
  }
}

// Returns none if no load reaches the end of the belt by `now`.
fn Machine.finish_next_journey(edit self, now: Int) -> List<Report>? {
  proved require now >= @now()
  claim @rejected == old @rejected + rejects_in(result else [])
  claim @delivered() == old @delivered() + packets_in(result else [])
  claim @reported() == old @reported() + (result else [])
  claim audit.are_quiet_in_stops(@reported(), (old @reported()).size)
  claim @now() <= now
  claim @conveyor.journeys.size
    <= (old @conveyor.journeys).size - Int(old @has_load_free_to_leave())
  claim if result is none { @now() == now and @is_up_to_date() }

  due = try @conveyor.run_to_arrival(now)
  judged = @verdict_if_room(due) else return @stop_for(due)
  match judged {
    :accept(entry, measured) => @stack_arrival(due, entry, measured)
    :reject(reason) => @reject_arrival(due, reason)
  }
}

// Judges the load that's due to leave. Returns none if the outfeed has no room for the stacks that
// it would finish.
fn Machine.verdict_if_room(self, due: Size) -> Verdict? {
  proved require @conveyor.is_due(due)
  claim (result is none) == @is_held_up()

  judged = verdict.judge(@catalog.linens, @conveyor.journeys[due].load)
  :accept(entry, _) = judged else return judged
  linen = @catalog.linens[entry]
  stacks = @stackers.would_finish(linen.name, linen.stack_height)
  if @outfeed.has_room_for(stacks) { judged } else { none }
}

// ## What can happen to the load that's due to leave
//
// Each of these uses stays_on_time, to carry Machine's claims about times over its new reports.

fn Machine.stop_for(edit self, due: Size) -> List<Report> {
  proved require @conveyor.is_due(due) and not @is_stopped() and @is_held_up()
  claim @reported() == old @reported() + result
  claim audit.are_quiet_in_stops(@reported(), (old @reported()).size)

  @conveyor.stop()
  piece = @conveyor.journeys[due].first_piece
  happened: List<Report> = [Report { at: @conveyor.clock.now, event: :stopped(piece) }]
  proof audit.stays_on_time(@outfeed.heard, happened, @origins)
  @outfeed.receive(happened)
  happened
}

fn Machine.stack_arrival(edit self, due: Size, entry: Size, measured: Measurement) -> List<Report> {
  proved require @conveyor.is_due(due) and not @is_stopped() and not @is_held_up()
  proved require verdict.judge(@catalog.linens, @conveyor.journeys[due].load) returns _
    and verdict.judge(@catalog.linens, @conveyor.journeys[due].load) == :accept(entry, measured)
  claim @reported() == old @reported() + result
  claim audit.are_quiet_in_stops(@reported(), (old @reported()).size)
  claim @delivered() == old @delivered() + packets_in(result) and rejects_in(result) == 0

  journey = @conveyor.take_arrival(due)

  // The piece won by the present catalog, and so by the one that it was fed under.
  spec when_fed = @origins[journey.first_piece - 1].catalog.linens
  proof identify.ignores_heights(when_fed, @catalog.linens, measured)
  prove identify.wins(when_fed, entry, measured)
    and when_fed[entry].name == @catalog.linens[entry].name

  @stacked += 1
  happened = fold_and_stack(
    edit @stackers,
    journey,
    @catalog.linens[entry],
    measured,
    @conveyor.clock,
    @origins,
    proof_only(@catalog),
  )
  proof audit.stays_on_time(@outfeed.heard, happened, @origins)
  @outfeed.receive(happened)
  happened
}

fn Machine.reject_arrival(edit self, due: Size, reason: Reason) -> List<Report> {
  proved require @conveyor.is_due(due) and not @is_stopped()
  proved require verdict.is_first_reason(reason, @catalog.linens, @conveyor.journeys[due].load)
  claim @reported() == old @reported() + result
  claim audit.are_quiet_in_stops(@reported(), (old @reported()).size)
  claim @rejected == old @rejected + rejects_in(result) and packets_in(result) == 0

  journey = @conveyor.take_arrival(due)

  // The reason is right by the present catalog, and so by the one that the load was fed under.
  spec when_fed = @origins[journey.first_piece - 1].catalog.linens
  proof verdict.ignores_heights(when_fed, @catalog.linens, journey.load)

  @rejected += journey.load.piece_count()
  happened = reject_all(journey, reason, @conveyor.clock.now)
  proof audit.stays_on_time(@outfeed.heard, happened, @origins)
  @outfeed.receive(happened)
  happened
}

fn fold_and_stack(
  edit piles: Stackers,
  journey: Journey,
  linen: Linen,
  measured: Measurement,
  clock: Timeline,
  origins: ProofOnly<List<Origin>>,
  in_force: ProofOnly<Catalog>,
) -> List<Report> {
  proved require identify.accepts(linen, measured) and folds.is_straight_enough(measured)
  proved require not clock.is_stopped() and clock.belt_time == journey.leaves

  // The piece has earned this name, so the stacks stay right and the reports are true.
  proved require origins.get(journey.first_piece - 1) is some(origin)
    and identical(origin.journey, journey)
    and catalog.are_all_alike(origin.catalog.linens, in_force.linens)
    and audit.is_won_by(linen.name, origin, measured)
    and audit.deserves_name(origin, linen.name)
  proved require in_force.linens.has(linen)
  proved require every stack in piles.open { audit.may_stay_open(stack, origins, in_force) }
  proved require every stack in piles.open { audit.is_of_one_kind(stack, origins) }
  claim every stack in piles.open { audit.is_of_one_kind(stack, origins) }
  claim every stack in piles.open { audit.may_stay_open(stack, origins, in_force) }

  claim every report in result { audit.is_true(report, origins) }
  claim every report in result { audit.has_right_height(report, in_force) }
  claim every report in result {
    report.event is :folded(_) | :stack(_) and audit.is_on_time(report, origins, clock.stops)
  }

  claim stacks_in(result) == (old piles).would_finish(linen.name, linen.stack_height)

  // It's folded once, and lands on one stack. No other piece is gained or lost.
  claim piles.held() + packets_in(result) == old piles.held() + 1 and rejects_in(result) == 0
  claim every number: Int {
    piles.times_held(number) + times_delivered(result, number)
        == old piles.times_held(number) + Int(number == journey.first_piece)
      and times_folded(result, number) == Int(number == journey.first_piece)
      and times_rejected(result, number) == 0
  }

  piece = journey.first_piece
  plan = folds.plan(linen, measured, journey.enters, clock)
  placement = piles.place(Packet { piece, linen: linen.name }, linen.stack_height)
  folded = Folded { piece, linen: linen.name, measured, plan, stacker: placement.stacker }

  at = clock.now
  var happened = List<Report>()
  if placement.displaced is some(done) { happened.push(Report { at, event: :stack(done) }) }
  happened.push(Report { at, event: :folded(folded) })
  if placement.filled is some(done) { happened.push(Report { at, event: :stack(done) }) }
  happened
}

fn reject_all(journey: Journey, reason: Reason, at: Int) -> List<Report> {
  claim every report in result {
    report.at == at
      and report.event is :reject(piece, given)
      and journey.carries(piece)
      and identical(given, reason)
  }

  claim rejects_in(result) == journey.load.layers.size and packets_in(result) == 0
  claim every piece: Int {
    times_rejected(result, piece) == Int(journey.carries(piece))
      and times_folded(result, piece) == 0
      and times_delivered(result, piece) == 0
  }

  var happened = List<Report>()
  for layer in 0..journey.load.piece_count() {
    invariant every piece: Int {
      times_rejected(happened, piece)
          == Int(journey.first_piece <= piece < journey.first_piece + layer)
        and times_folded(happened, piece) == 0
        and times_delivered(happened, piece) == 0
    }

    happened.push(Report { at, event: :reject(journey.first_piece + layer, reason) })
  }

  happened
}
