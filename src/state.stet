// The state that all connections share, and what each command does to it. A command runs on a
// draft, so if it's refused or panics, the state stays as it was.
import shared_state { SharedState, Visitor }
import ./audit
import ./journal { Journal }
import ./machine { Machine }
import ./names { PackerName, RunName }
import ./receipts { Receipt, Receipts }
import ./refusal { Refusal, refuse }
import ./replies
import ./requests { Command }

pub shared port Shared = SharedState<State>

pub type State {
  machine: Machine = Machine.new(),
  journal: Journal,
  receipts: Receipts = Receipts.new(),
  started: MonotonicTime?,  // This is none if the machine ignores real time.
  real_ms_run: Int = 0,     // How much of the real time since then the machine has been run for.
}
  // Every report that the machine makes reaches the journal, once and in order.
  claim @journal.reports.all == @machine.reported()
  claim @journal.reports.capacity == 100_000

  // Each stack that has been taken has one receipt, in the order that they went.
  claim @receipts.given.all.map(receipt => receipt.stack) == @machine.outfeed.taken
  claim @receipts.given.capacity == 1000

  // No report is overdue.
  claim @machine.is_up_to_date()

  // The belt is stopped exactly while the piece that's due to leave lacks room.
  claim @machine.is_stopped() == @machine.is_held_up()

  // The run keeps its name until the server stops.
  claim every method { @journal.run_name == old @journal.run_name }

fn State.visit_tables(edit self, edit visitor: Visitor) {
  @journal.visit_tables(edit visitor)
  @receipts.visit_tables(edit visitor)
}

pub fn new(run_name: RunName, started: MonotonicTime?) -> SharedState<State> {
  shared_state.new(State { journal: Journal.new(run_name), started }, State.visit_tables)
}

// Returns the reply. Nobody can see the machine between commands, so it needs no timer: each
// command first brings it up to date.
pub fn State.answer(edit self, command: Command, now: MonotonicTime) -> Text {
  // A poll is answered with the machine's very next reports, unless they're gone or yet to come.
  // One that names another run gets none.
  claim if command is :poll(seen, run) {
    if run is some(name) and name != @journal.run_name {
      fails Refusal { code: :restarted, .. }
    } else if succeeds {
      @journal.page_after(seen, run) returns page
        and result == replies.page(page)
        and journal.is_page_after(seen, page, @machine.reported())
    } else {
      seen < max(@machine.reported().size - 100_000, 0) or seen > @machine.reported().size
    }
  }

  // No other command is refused without cause.
  claim if fails {
    loads = @machine.conveyor.journeys.size
    match command {
      :feed(lane, load) => loads >= 1000 or (lane - 1) * 800 + load.width() > 3200
      :load_catalog(_) => loads > 0 or not @machine.can_flush()
      :set_height(name, height) =>
        not @machine.catalog.lists(name) or not @machine.has_room_to_set(name, height)
      :flush => not @machine.can_flush()
      :set_outfeed(_) => loads > 0 or @machine.outfeed.waiting.size > 0
      :take_stack(number, run, _) =>
        run != @journal.run_name or not @machine.outfeed.is_waiting(number)
      :poll(_, _) | :list_waiting(_) => true
      :list_linens | :advance(_) | :reports | :status | :outfeed_status => false
    }
  }

  // REPORTS counts all the reports that are due.
  claim if command is :reports { succeeds and result == replies.reports_status(@journal) }

  claim if succeeds and command is :flush { @machine.stackers.open.is_empty() }

  // A stack is taken only by a TAKE that gives its number and this run's name, and it goes down in
  // the name of that TAKE's packer.
  claim if succeeds and command is :take_stack(number, run, packer) {
    run == @journal.run_name
      and @machine.outfeed.has_received(number)
      and @machine.outfeed.taken == old @machine.outfeed.taken + [number]
      and @receipts.given.all == old @receipts.given.all + [Receipt { stack: number, packer }]
  } else {
    @machine.outfeed.taken == old @machine.outfeed.taken
      and @receipts.given.all == old @receipts.given.all
  }

  // A packer is told `yours` exactly when the stack is among the latest, and was taken in its name.
  claim if command is :take_stack(number, run, packer) {
    (fails Refusal { code: :yours, .. })
      == (run == @journal.run_name
        and packer is some(name)
        and old @receipts.has_lately_given(number, name))
  }

  // Only HEIGHT can finish a stack during a stop.
  claim command is :set_height(_, _)
    or audit.are_quiet_in_stops(@machine.reported(), (old @machine.reported()).size)

  // Only OUTFEED replaces the outfeed.
  claim if succeeds and command is :set_outfeed(places) {
    @machine.outfeed.places == places
  } else {
    @machine.outfeed.places == old @machine.outfeed.places
      and @machine.outfeed.set_after == old @machine.outfeed.set_after
  }

  // WAITING lists this run's stacks, unless it names another run.
  claim if command is :list_waiting(run) {
    if run is some(name) and name != @journal.run_name {
      fails Refusal { code: :restarted, .. }
    } else {
      succeeds and result == replies.waiting(@machine.outfeed)
    }
  }

  // The machine is given just the catalog, the height or the load that was sent.
  claim if succeeds and command is :load_catalog(sent) {
    @machine.catalog.linens == sent.linens
  } else if succeeds and command is :set_height(name, height) {
    @machine.catalog.is_with_height(old @machine.catalog, name, height)
  } else {
    identical(@machine.catalog, old @machine.catalog)
  }

  claim if succeeds and command is :feed(lane, load) {
    @machine.conveyor.journeys.last() is some(journey)
      and journey.load == load
      and journey.first_lane == lane
      and result == replies.fed(journey, @machine.conveyor.clock)
      and @machine.fed == old @machine.fed + load.layers.size
  } else {
    @machine.fed == old @machine.fed
  }

  // Its clock moves by the real time that has passed, if it follows that, and by ADVANCE.
  claim @real_ms_run == if @started is some(start) { (now - start).ms() } else { old @real_ms_run }
  claim @machine.now() - @real_ms_run
    == old @machine.now() - old @real_ms_run + if command is :advance(ms) { ms } else { 0 }

  @catch_up(now)
  match command {
    :load_catalog(linens) => {
      @journal.record(@machine.load_catalog(linens))
      "OK"
    }
    :list_linens => replies.linens(@machine.catalog)
    :set_height(name, height) => {
      @journal.record(@machine.set_height(name, height))
      "OK"
    }
    :feed(lane, load) => {
      journey = @machine.feed(load, lane)
      replies.fed(journey, @machine.conveyor.clock)
    }
    :advance(ms) => {
      @run_for(ms)
      replies.status(@machine)
    }
    :flush => {
      @journal.record(@machine.flush())
      "OK"
    }
    :poll(seen, run) => replies.page(@journal.page_after(seen, run))
    :reports => replies.reports_status(@journal)
    :status => replies.status(@machine)
    :set_outfeed(places) => {
      @machine.set_outfeed(places)
      "OK"
    }
    :outfeed_status => replies.outfeed_status(@machine)
    :list_waiting(run) => {
      if run is some(name) { @journal.check_run(name) }
      replies.waiting(@machine.outfeed)
    }
    :take_stack(number, run, packer) => {
      @journal.check_run(run)
      @take_stack(number, packer)
      "OK"
    }
  }
}

fn State.take_stack(edit self, number: Int, packer: PackerName?) {
  happened = @machine.take_stack(number) catch refusal {
    if packer is some(name) and @receipts.was_taken_by(number, name) {
      refuse(:yours, "stack {number} was taken by {name}")
    }

    fail refusal
  }

  @journal.record(happened)
  @receipts.add(Receipt { stack: number, packer })
}

fn State.catch_up(edit self, now: MonotonicTime) {
  real_ms = (now - (@started else return)).ms()
  @run_for(real_ms - @real_ms_run)
  @real_ms_run = real_ms
}

fn State.run_for(edit self, ms: Size) { @journal.record(@machine.run_until(@machine.now() + ms)) }
