// The state that all connections share, and what each command does to it. A command works on a
// draft, so if it's refused or panics, the state stays as it was.
import shared_state { SharedState, Visitor }
import ./audit
import ./journal { Journal }
import ./machine { Machine }
import ./names { PackerName, RunName }
import ./receipts { Receipt, Receipts }
import ./refusal { Refusal, refuse }
import ./replies
import ./requests { Command }

pub shared port Shared = SharedState<State>

pub type State {
  run_name: RunName,
  machine: Machine = Machine.new(),
  journal: Journal = Journal.new(),
  receipts: Receipts = Receipts.new(),
  started: MonotonicTime?,  // This is none if the machine ignores real time.
  real_ms_run: Int = 0,     // How much of the real time since then the machine has been run for.
}
  // Every report that the machine makes reaches the journal, once and in order.
  claim @journal.reports.all == @machine.reported()
  claim @journal.reports.capacity == 100_000

  // Each stack that has been taken has one receipt, in the order that they went.
  claim @receipts.given.all.map(receipt => receipt.stack) == @machine.outfeed.taken
  claim @receipts.given.capacity == 1000

  // No report is overdue.
  claim @machine.is_up_to_date()

  // The belt is stopped exactly while the piece that's due to leave lacks room.
  claim @machine.is_stopped() == @machine.is_held_up()

  // The run keeps its name until the server stops.
  claim every method { @run_name == old @run_name }

fn State.visit_tables(edit self, edit visitor: Visitor) {
  @journal.visit_tables(edit visitor)
  @receipts.visit_tables(edit visitor)
}

pub fn new(run_name: RunName, started: MonotonicTime?) -> SharedState<State> {
  shared_state.new(State { run_name, started }, State.visit_tables)
}

// Returns the reply. Nobody can see the machine between commands, so it needs no timer: each
// command first brings it up to date.
pub fn State.answer(edit self, command: Command, now: MonotonicTime) -> Text {
  // ## When a command is refused

  claim if fails { @has_cause_to_refuse(command) }
  claim if @is_for_another_run(command) { fails Refusal { code: :restarted, .. } }

  // A packer is told `yours` exactly when the stack is among the latest, and was taken in its name.
  claim if command is :take_stack(number, run, packer) {
    (fails Refusal { code: :yours, .. })
      == (run == @run_name
        and packer is some(name)
        and old @receipts.has_lately_given(number, name))
  }

  // ## What a caller is told

  // A poll gets the machine's very next reports.
  claim if succeeds and command is :poll(seen, _) {
    @journal.page_after(seen) returns page
      and result == replies.page(page)
      and journal.is_page_after(seen, page, @machine.reported())
  }

  claim if succeeds and command is :list_waiting(_) { result == replies.waiting(@machine.outfeed) }
  claim if succeeds and command is :reports {
    result == replies.reports_status(@run_name, @journal)
  }

  // ## What changes, in the order that a piece meets it

  // The machine is given just the catalog or the height that was sent.
  claim if succeeds and command is :load_catalog(sent) {
    @machine.catalog.linens == sent.linens
  } else if succeeds and command is :set_height(name, height) {
    @machine.catalog.is_with_height(old @machine.catalog, name, height)
  } else {
    identical(@machine.catalog, old @machine.catalog)
  }

  // Only FEED adds a load, which is the one that was sent, and the one that its reply is about.
  claim if succeeds and command is :feed(lane, load) {
    @machine.conveyor.journeys.last() is some(journey)
      and journey.load == load
      and journey.first_lane == lane
      and result == replies.fed(journey, @machine.conveyor.clock)
      and @machine.fed == old @machine.fed + load.layers.size
  } else {
    @machine.fed == old @machine.fed
  }

  // The clock moves by the real time that has passed, if it follows that, and by ADVANCE.
  claim @real_ms_run == if @started is some(start) { (now - start).ms() } else { old @real_ms_run }
  claim @machine.now() - @real_ms_run
    == old @machine.now() - old @real_ms_run + if command is :advance(ms) { ms } else { 0 }

  // FLUSH leaves no stack open, and only HEIGHT can finish one during a stop.
  claim if succeeds and command is :flush { @machine.stackers.open.is_empty() }
  claim command is :set_height(_, _)
    or audit.are_quiet_in_stops(@machine.reported(), (old @machine.reported()).size)

  // Only OUTFEED replaces the outfeed.
  claim if succeeds and command is :set_outfeed(places) {
    @machine.outfeed.places == places
  } else {
    @machine.outfeed.places == old @machine.outfeed.places
      and @machine.outfeed.set_after == old @machine.outfeed.set_after
  }

  // A stack is taken only by a TAKE that gives its number and this run's name, and it goes down in
  // the name of that TAKE's packer.
  claim if succeeds and command is :take_stack(number, run, packer) {
    run == @run_name
      and @machine.outfeed.has_received(number)
      and @machine.outfeed.taken == old @machine.outfeed.taken + [number]
      and @receipts.given.all == old @receipts.given.all + [Receipt { stack: number, packer }]
  } else {
    @machine.outfeed.taken == old @machine.outfeed.taken
      and @receipts.given.all == old @receipts.given.all
  }

  @catch_up(now)
  if command.named_run() is some(run) and run != @run_name {
    refuse(:restarted, "that isn't this run's name")
  }

  match command {
    :load_catalog(linens) => {
      @journal.record(@machine.load_catalog(linens))
      "OK"
    }
    :list_linens => replies.linens(@machine.catalog)
    :set_height(name, height) => {
      @journal.record(@machine.set_height(name, height))
      "OK"
    }
    :feed(lane, load) => {
      journey = @machine.feed(load, lane)
      replies.fed(journey, @machine.conveyor.clock)
    }
    :advance(ms) => {
      @run_for(ms)
      replies.status(@machine)
    }
    :flush => {
      @journal.record(@machine.flush())
      "OK"
    }
    :poll(seen, _) => replies.page(@journal.page_after(seen))
    :reports => replies.reports_status(@run_name, @journal)
    :status => replies.status(@machine)
    :set_outfeed(places) => {
      @machine.set_outfeed(places)
      "OK"
    }
    :outfeed_status => replies.outfeed_status(@machine)
    :list_waiting(_) => replies.waiting(@machine.outfeed)
    :take_stack(number, _, packer) => {
      @take_stack(number, packer)
      "OK"
    }
  }
}

// A stack that has a receipt can never wait again, so the machine refuses it as `absent`. That's
// why only that refusal can become `yours`, and why a TAKE that succeeds needs no search.
fn State.take_stack(edit self, number: Int, packer: PackerName?) {
  claim audit.are_quiet_in_stops(@machine.reported(), (old @machine.reported()).size)
  claim (old @machine.reported()).is_prefix_of(@machine.reported())
  claim if succeeds {
    @machine.outfeed.has_received(number)
      and @receipts.given.all == old @receipts.given.all + [Receipt { stack: number, packer }]
  } else {
    identical(self, old self)
  }

  happened = @machine.take_stack(number) catch refusal {
    if refusal.code is :absent and packer is some(name) and @receipts.was_taken_by(number, name) {
      refuse(:yours, "stack {number} was taken by {name}")
    }

    fail refusal
  }

  @journal.record(happened)
  @receipts.add(Receipt { stack: number, packer })
}

// Runs the machine for the real time that has passed. A refusal undoes this with the rest, so the
// next command does it again.
fn State.catch_up(edit self, now: MonotonicTime) {
  claim audit.are_quiet_in_stops(@machine.reported(), (old @machine.reported()).size)

  real_ms = (now - (@started else return)).ms()
  @run_for(real_ms - @real_ms_run)
  @real_ms_run = real_ms
}

fn State.run_for(edit self, ms: Size) { @journal.record(@machine.run_until(@machine.now() + ms)) }

// ## The causes of refusals, as README.md words them

spec fn State.has_cause_to_refuse(self, command: Command) -> Bool {
  loads = @machine.conveyor.journeys.size
  reports = @machine.reported().size
  @is_for_another_run(command) or match command {
    :load_catalog(_) => loads > 0 or not @machine.can_flush()
    :set_height(name, height) =>
      not @machine.catalog.lists(name) or not @machine.has_room_to_set(name, height)
    :feed(lane, load) => loads >= 1000 or (lane - 1) * 800 + load.width() > 3200
    :flush => not @machine.can_flush()
    :poll(seen, _) => seen < max(reports - 100_000, 0) or seen > reports
    :set_outfeed(_) => loads > 0 or @machine.outfeed.waiting.size > 0
    :take_stack(number, _, _) => not @machine.outfeed.is_waiting(number)
    :list_linens | :advance(_) | :reports | :status | :outfeed_status | :list_waiting(_) => false
  }
}

spec fn State.is_for_another_run(self, command: Command) -> Bool {
  match command {
    :poll(_, some(run)) | :list_waiting(some(run)) | :take_stack(_, run, _) => run != @run_name
    else => false
  }
}
