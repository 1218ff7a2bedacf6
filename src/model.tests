// A slow, plain version of the server, written from README.md and NOTES.md. It gives the reply to
// each request, and shares no code with the real one.

pub data Entry { name: Text, width: Int, length: Int, shrink: Int, packet: (Int, Int), height: Int }
pub data Cloth { width: Int, length: Int, skew: Int }

data Trip {
  pieces: List<Int>,
  cloth: Cloth,
  first_lane: Int,
  last_lane: Int,
  enters: Int,
  leaves: Int,
  delays: List<(Int, Int)> = [],  // each time that the belt has stood since the feed, and how long
}

// When something happens that was forecast, at the feed, for `ms` after the load enters.
fn Trip.time_after(self, ms: Int) -> Int {
  var time = @enters + ms
  for (from, length) in @delays {
    if time > from { time += length }
  }

  time
}

data Pile { linen: Text, stacker: Int, pieces: List<Int> }

pub type Model {
  pub readonly run: Text,
  entries: List<Entry> = [],
  trips: List<Trip> = [],
  piles: List<Pile> = [],  // The one that was added to last comes last.
  pub readonly reports: List<Text> = [],
  places: Int = 0,
  pub readonly waiting: List<Int> = [],
  pub readonly taken: List<(Int, Text?)> = [],  // each stack, and the name that it was taken in
  stopped_at: Int? = none,
  downtime: Int = 0,
  now: Int = 0,
  fed: Int = 0,
  stacked: Int = 0,
  rejected: Int = 0,
}

pub fn Model.new(run: Str) -> Model { Model { run } }

pub fn Entry.line(self) -> Text {
  "{@name} {@width}x{@length} shrink={@shrink} packet={@packet.0}x{@packet.1} stack={@height}"
}

pub fn Model.load_catalog(edit self, entries: [Entry]) -> Text {
  if not @trips.is_empty() { return "ERR busy" }
  reply = @flush()
  if reply == "OK" { @entries = copy entries }
  reply
}

pub fn Model.linens(self) -> Text { listing(@entries.map(entry => entry.line())) }

pub fn Model.set_height(edit self, name: Str, height: Int) -> Text {
  if height is not 1..=100 { return "ERR range" }
  listed = @entries.find_where(entry => entry.name == name) else return "ERR absent"
  if @piles.find_where(pile => pile.linen == name) is some(at) {
    count = @piles[at].pieces.size
    if count >= height and not @has_room(1) { return "ERR blocked" }
    if count == height { @finish(at, "full") }
    if count > height { @finish(at, "flushed") }
  }

  @entries[listed].height = height
  @try_to_resume()
  "OK"
}

// Each piece after the first lies on the last `overlap` millimeters of the one before.
pub fn Model.feed(edit self, lane: Int, load: [Cloth], overlap: Int) -> Text {
  var last_lane = lane, start = 0, extent = 0
  for cloth in load {
    while (last_lane - lane + 1) * 800 < cloth.width { last_lane += 1 }

    extent = max(extent, start + cloth.length + cloth.skew)
    start += cloth.length - overlap
  }

  if last_lane > 4 { return "ERR range" }
  var enters = @now
  for ahead in @trips {
    if ahead.last_lane < lane or last_lane < ahead.first_lane { continue }
    tail_enters = ahead.leaves - 10_000
    enters = max(enters, if last_lane > lane { ahead.leaves } else { tail_enters + 200 })
  }

  pieces = List.filled_by(load.size, i => @fed + 1 + i)
  leaves = enters + 10_000 + extent
  @fed += load.size
  @trips.push(Trip { pieces, cloth: load[0], first_lane: lane, last_lane, enters, leaves })
  "OK pieces={commas(pieces)} lanes={lane}-{last_lane} enters={enters} leaves={leaves}"
}

pub fn Model.advance(edit self, ms: Int) -> Text {
  until = @now + ms
  for trip in @trips.filter(each => each.leaves <= until).sorted_by(each => each.leaves) {
    if @stopped_at is not none { break }
    @now = trip.leaves
    if @can_leave(trip) {
      @arrive(trip)
      @trips.retain(other => other.pieces != trip.pieces)
    } else {
      @stopped_at = @now
      @report("STOPPED", "piece={trip.pieces[0]}")
    }
  }

  if @stopped_at is not none {
    @downtime += until - @now
    for edit trip in @trips {
      trip.leaves += until - @now
      trip.delays.push((@now, until - @now))
    }
  }

  @now = until
  "OK time={@now} fed={@fed} in_transit={@trips.sum(trip => trip.pieces.size)}"
    + " stacked={@stacked} rejected={@rejected}"
}

pub fn Model.flush(edit self) -> Text {
  if not @has_room(@piles.size) { return "ERR blocked" }
  while not @piles.is_empty() { @finish(0, "flushed") }

  "OK"
}

pub fn Model.set_outfeed(edit self, places: Int) -> Text {
  if places is not 0 | 4..=100 { return "ERR range" }
  if not @trips.is_empty() or not @waiting.is_empty() { return "ERR busy" }
  @places = places
  "OK"
}

pub fn Model.outfeed(self) -> Text {
  belt = if @stopped_at is none { "running" } else { "stopped" }
  "OK places={@places} waiting={@waiting.size} belt={belt} downtime={@downtime}"
}

pub fn Model.list_waiting(self) -> Text { listing(@waiting.map(number => @reports[number - 1])) }

pub fn Model.take_stack(edit self, number: Int, run: Str, packer: Text?) -> Text {
  if run != @run { return "ERR restarted" }
  if packer is not none and @taken.last_items(1000).has((number, packer)) { return "ERR yours" }
  @waiting.remove(@waiting.find(number) else return "ERR absent")
  @taken.push((number, packer))
  @try_to_resume()
  "OK"
}

fn Model.try_to_resume(edit self) {
  if @stopped_at is some(began) and @can_leave(@trips.sorted_by(trip => trip.leaves)[0]) {
    @stopped_at = none
    @report("RESUMED", "after={@now - began}")
    _ = @advance(0)
  }
}

fn Model.has_room(self, stacks: Int) -> Bool { @places == 0 or @waiting.size + stacks <= @places }

// Tries it on a copy, to see whether the outfeed would overflow.
fn Model.can_leave(self, trip: Trip) -> Bool {
  var trial = Model { run: @run, entries: @entries, piles: @piles, places: @places }
  trial.arrive(trip)
  @has_room(trial.waiting.size)
}

// No session is long enough for a report to expire.
pub fn Model.reports_status(self) -> Text { "OK run={@run} gone=0 latest={@reports.size}" }

pub fn Model.poll(self, seen: Size) -> Text {
  if seen > @reports.size { "ERR range" } else { listing(@reports[seen..].first_items(100)) }
}

pub fn Model.poll_run(self, seen: Size, run: Str) -> Text {
  if run == @run { @poll(seen) } else { "ERR restarted" }
}

fn Model.arrive(edit self, trip: Trip) {
  if trip.pieces.size > 1 { return @reject(trip, "overlap") }
  seen = Cloth { ..trip.cloth, width: (trip.cloth.width + 5) / 10 * 10 }
  measured = "measured={seen.width}x{seen.length} skew={seen.skew}"
  if seen.skew > seen.width / 20 { return @reject(trip, "skewed {measured}") }

  ranked = @entries.sorted_by(entry => entry.distance(seen))
  best = ranked.first_where(entry => entry.fits(seen, 10))
    else return @reject(trip, "unknown {measured}")
  rivals = ranked.filter(entry => entry != best and entry.fits(seen, 15))
  if rivals.any(rival => rival.distance(seen) - best.distance(seen) <= 10) {
    names = ranked.filter(entry => entry == best or entry == rivals[0]).map(entry => entry.name)
    return @reject(trip, "ambiguous {measured} between={names.join(",")}")
  }

  stacker = @stack(trip.pieces[0], best.name)
  @report(
    "FOLDED",
    "piece={trip.pieces[0]} linen={best.name} {measured} {best.folding(seen, trip)} stacker={stacker}",
  )
  if @piles.last()?.pieces.size == best.height { @finish(@piles.size - 1, "full") }
}

// Returns the stacker.
fn Model.stack(edit self, piece: Int, linen: Str) -> Int {
  if not @piles.any(pile => pile.linen == linen) {
    if @piles.size == 4 { @finish(0, "displaced") }
    var stacker = 1
    while @piles.any(pile => pile.stacker == stacker) { stacker += 1 }

    @piles.push(Pile { linen, stacker, pieces: [] })
  }

  @piles.sort_by(pile => pile.linen == linen)
  @piles[@piles.size - 1].pieces.push(piece)
  @stacked += 1
  @piles[@piles.size - 1].stacker
}

fn Model.finish(edit self, at: Size, cause: Str) {
  Pile { linen, stacker, pieces } = @piles.remove(at)
  @report(
    "STACK",
    "stacker={stacker} linen={linen} cause={cause} count={pieces.size} pieces={commas(pieces)}",
  )
  if @places > 0 { @waiting.push(@reports.size) }
}

fn Model.reject(edit self, trip: Trip, reason: Str) {
  @rejected += trip.pieces.size
  for piece in trip.pieces { @report("REJECT", "piece={piece} reason={reason}") }
}

fn Model.report(edit self, kind: Str, fields: Str) {
  @reports.push("{@reports.size + 1} {kind} time={@now} {fields}")
}

fn Entry.after(self, percent: Int) -> (Int, Int) {
  (@width * (100 - percent) / 100, @length * (100 - percent) / 100)
}

fn Entry.fits(self, seen: Cloth, across: Int) -> Bool {
  (width, length) = @after(@shrink)
  width - across <= seen.width <= @width + across and length - 10 <= seen.length <= @length + 10
}

fn Entry.distance(self, seen: Cloth) -> Int {
  List
    .filled_by(@shrink + 1, percent => @after(percent))
    .map(((width, length)) => (width - seen.width).abs() + (length - seen.length).abs())
    .sorted()[0]
}

fn Entry.folding(self, seen: Cloth, trip: Trip) -> Text {
  width = min(@packet.0, seen.width)
  length = min(@packet.1, seen.length + seen.skew)
  along = fold_list(creases(seen.length + seen.skew, length), (blade, position) => {
    trip.time_after([4500, 6700, 7800, 8400][blade] + position)
  })

  made = creases(seen.width, width).filter(position => seen.width - position > 5)
  across = fold_list(made, (blade, _) => trip.time_after(9000 + 300 * blade + length))
  "length_folds={along} cross_folds={across} packet={width}x{length}"
}

// Unfolds the packet until it's as long as the side.
fn creases(side: Int, packet: Int) -> List<Int> {
  var positions = List<Int>(), unfolded = packet
  while unfolded < side {
    positions.insert(0, unfolded)
    unfolded *= 2
  }

  positions
}

fn fold_list(positions: [Int], time: fn(Size, Int) -> Int) -> Text {
  if positions.is_empty() { return "none" }
  List.filled_by(positions.size, i => "{positions[i]}@{time(i, positions[i])}").join(",")
}

fn commas(numbers: [Int]) -> Text { numbers.map(number => "{number}").join(",") }

fn listing(lines: [Text]) -> Text { "OK {lines.size}" + lines.map(line => "\n{line}").join("") }
