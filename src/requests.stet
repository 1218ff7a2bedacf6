// Reads requests, and checks every number's range. README.md describes the protocol.
import ./catalog { Catalog, Linen, StackHeight }
import ./cloth { Load, Piece }
import ./conveyor { Lane }
import ./names { LinenName, Name, PackerName, RunName }
import ./outfeed { Places }
import ./refusal { Refusal, refuse }
import ./sizes { Rectangle, Shrinkage }
import ./verdict { could_be }

const max_advance = 24h.ms()

pub type Command =
  | load_catalog(Catalog)
  | list_linens
  | set_height(LinenName, StackHeight)
  | feed(Lane, Load)
  | advance(ms: Size)
  | flush
  | poll(seen: Int, run: RunName?)
  | reports
  | status
  | set_outfeed(Places)
  | outfeed_status
  | list_waiting(run: RunName?)
  | take_stack(number: Int, run: RunName, packer: PackerName?)

// The run that a command is meant for, if it says.
pub fn Command.named_run(self) -> read RunName? {
  match self {
    :poll(_, run) | :list_waiting(run) => run
    :take_stack(_, run, _) => run
    :load_catalog(_) | :list_linens | :set_height(_, _) | :feed(_, _) | :advance(_) | :flush => none
    :reports | :status | :set_outfeed(_) | :outfeed_status => none
  }
}

// What a request's first line holds.
pub type Opening =
  | whole(Command)
  | catalog(entries: Int)  // That many lines follow.
  | not_a_command

pub fn parse_opening(line: [u8]) -> Opening {
  // A FEED with no OVERLAP is read as the one piece that it describes.
  claim if succeeds and line.utf8() is some(text) and text.words().list() is ["FEED", lane, ..] {
    result is :whole(:feed(fed_lane, load))
      and parsed_int(lane) == fed_lane
      and is_load_of(text.words().list()[2..], load)
  }

  // A POLL is read as the number and the run that it gives. Its run is never ignored.
  claim if succeeds and line.utf8() is some(text) and text.words().list() is ["POLL", number, ..] {
    result is :whole(:poll(seen, run))
      and parsed_int(number) == seen
      and is_run_of(text.words().list()[2..], run)
  }

  // So is a TAKE, which has to give one. Its packer is never ignored either.
  claim if succeeds and line.utf8() is some(text) and text.words().list() is ["TAKE", ..] {
    result is :whole(command) and is_take_of(text.words().list()[1..], command)
  }

  claim if succeeds and line.utf8() is some(text) and text.words().list() is ["WAITING", ..] {
    result is :whole(:list_waiting(run)) and is_run_of(text.words().list()[1..], run)
  }

  claim if succeeds and line.utf8() is some(text) and text.words().list() is ["OUTFEED", number] {
    result is :whole(:set_outfeed(places)) and parsed_int(number) == places
  }

  claim if succeeds
      and line.utf8() is some(text)
      and text.words().list() is ["HEIGHT", word, number] {
    result is :whole(:set_height(name, height)) and name == word and parsed_int(number) == height
  }

  utf8 = line.utf8()
  text: Str = utf8 else line.utf8_lossy()
  words = text.words().list()
  is_garbled = utf8 is none
  if is_garbled and not is_read_if_garbled(words) { return :not_a_command }

  match words {
    // Too many lines still have to be read, so it's add_entry that limits a catalog's size.
    ["CATALOG", count] => :catalog(parse_number(count, "the number of lines", 0, Int.max_value()))
    ["CATALOG", ..] => refuse(:syntax, "expected CATALOG count")
    ["HEIGHT", name, height] if not is_garbled =>
      :whole(:set_height(parse_name(name), parse_stack_height(height)))
    ["HEIGHT", ..] => refuse(:syntax, "expected HEIGHT name count")
    ["FEED", lane, _, ..] => {
      :whole(:feed(parse_number(lane, "the lane", 1, sizes.lane_count), parse_load(words[2..])))
    }
    ["FEED", ..] => refuse(:syntax, "expected FEED lane WxL")
    ["ADVANCE", ms] => :whole(:advance(parse_number(ms, "the time", 0, max_advance)))
    ["ADVANCE", ..] => refuse(:syntax, "expected ADVANCE milliseconds")
    ["POLL", ..] => :whole(parse_poll(words[1..]))
    ["OUTFEED"] => :whole(:outfeed_status)
    ["OUTFEED", places] => :whole(:set_outfeed(parse_places(places)))
    ["OUTFEED", ..] => refuse(:syntax, "expected OUTFEED, or OUTFEED places")
    ["WAITING", ..] => :whole(parse_waiting(words[1..]))
    ["TAKE", ..] => :whole(parse_take(words[1..]))
    ["FLUSH"] => :whole(:flush)
    ["LINENS"] => :whole(:list_linens)
    ["REPORTS"] => :whole(:reports)
    ["STATUS"] => :whole(:status)
    ["FLUSH" | "LINENS" | "REPORTS" | "STATUS", ..] =>
      refuse(:syntax, "expected nothing after the command")
    else => :not_a_command
  }
}

// A line that isn't UTF-8 is no command, and closes the connection. But those that name a
// linen or a packer are read on and refused, like a catalog's entries, which leaves it open.
fn is_read_if_garbled(words: [Str]) -> Bool {
  match words {
    ["HEIGHT", ..] => true
    ["TAKE", ..] => words.any(word => names_a_packer(word))
    else => false
  }
}

// number [run=name]
fn parse_poll(words: [Str]) -> Command {
  match words {
    [seen] => :poll(parse_report_number(seen), none)
    [seen, run] if names_a_run(run) => :poll(parse_report_number(seen), parse_run(run))
    else => refuse(:syntax, "expected POLL number")
  }
}

// [run=name]
fn parse_waiting(words: [Str]) -> Command {
  match words {
    [] => :list_waiting(none)
    [run] if names_a_run(run) => :list_waiting(parse_run(run))
    else => refuse(:syntax, "expected WAITING, or WAITING run=name")
  }
}

// number run=name [by=name]
fn parse_take(words: [Str]) -> Command {
  claim if succeeds { is_take_of(words, result) }

  match words {
    [number, run] if names_a_run(run) =>
      :take_stack(parse_report_number(number), parse_run(run), none)
    [number, run, packer] if names_a_run(run) and names_a_packer(packer) =>
      :take_stack(parse_report_number(number), parse_run(run), parse_packer(packer))
    else => refuse(:syntax, "expected TAKE number run=name")
  }
}

// A request's form is checked before any of its values, so recognizing a word is apart from
// reading it.
fn names_a_run(word: Str) -> Bool { word.starts_with("run=") }

fn parse_run(word: Str) -> RunName {
  RunName.of(value_of(word, "run")) else refuse(:syntax, "a run's name is 1 to 32 of a-z and 0-9")
}

fn names_a_packer(word: Str) -> Bool { word.starts_with("by=") }

fn parse_packer(word: Str) -> PackerName { parse_name(value_of(word, "by")) }

// Adds one of the lines that follow CATALOG. Even one that isn't UTF-8 is only refused.
pub fn add_entry(edit linens: Catalog, line: [u8]) {
  claim if succeeds {
    linens.linens.last() is some(added)
      and linens.linens == old linens.linens + [added]
      and is_entry_of(line.utf8_lossy().words().list(), added)
  }

  if linens.linens.size >= catalog.max_linens {
    refuse(:range, "a catalog may have {catalog.max_linens} entries")
  }

  linens.add(parse_linen(line.utf8_lossy())) catch catalog.DuplicateName { name } {
    refuse(:duplicate, "{name} is listed twice")
  }
}

fn parse_linen(line: Str) -> Linen {
  claim if succeeds { is_entry_of(line.words().list(), result) }

  [name_word, size_word, shrink_word, packet_word, stack_word] = line.words().list()
    else refuse(:syntax, "expected name WxL shrink=percent packet=WxL stack=count")
  name = parse_name(name_word)
  size = parse_rectangle(size_word)
  max_shrinkage = parse_shrinkage(value_of(shrink_word, "shrink"))
  packet = parse_rectangle(value_of(packet_word, "packet"))
  stack_height = parse_stack_height(value_of(stack_word, "stack"))
  if not catalog.can_fold_to(size, packet) {
    refuse(:range, "each side of a packet must be from an eighth of the linen's side to all of it")
  }

  Linen { name, size, max_shrinkage, packet, stack_height }
}

// piece [OVERLAP millimeters piece]...
fn parse_load(words: [Str]) -> Load {
  claim if succeeds { is_load_of(words, result) }

  var end = end_of_piece(words, 0)
  var load = Load.of(parse_piece(words[..end]))
  while end < words.size {
    overlap_word = words.get(end + 1) else refuse(:syntax, "expected OVERLAP millimeters WxL")
    overlap = parse_number(overlap_word, "an overlap", 1, sizes.max_length)
    start = end + 2
    end = end_of_piece(words, start)
    load.lay_on_tail(parse_piece(words[start..end]), overlap) catch cloth.CannotOverlap(why) {
      match why {
        :too_many_pieces => refuse(:range, "a load may have {cloth.max_load_size} pieces")
        :beyond_the_piece => refuse(:range, "an overlap can't be longer than the piece under it")
      }
    }
  }

  load
}

fn end_of_piece(words: [Str], start: Size) -> Size {
  start + (words[start..].find_where(word => word == "OVERLAP") else words.size - start)
}

// WxL [shrink=percent] [skew=millimeters], with the options in either order
fn parse_piece(words: [Str]) -> Piece {
  claim if succeeds { is_piece_of(words, result) }

  size = parse_rectangle(words.first() else refuse(:syntax, "expected a piece's size"))
  var shrinkage: Shrinkage? = none, skew: cloth.Skew? = none
  for at, option in words[1..] {
    invariant shrinkage == option_in(words[1..][..at], "shrink")
    invariant skew == option_in(words[1..][..at], "skew")

    match option.cut('=') {
      ("shrink", some(value)) if shrinkage is none => shrinkage = parse_shrinkage(value)
      ("skew", some(value)) if skew is none => skew = parse_number(value, "skew", 0, cloth.max_skew)
      else => refuse(:syntax, "a piece's options are shrink= and skew=, once each")
    }
  }

  width = sizes.shrunk(size.width, shrinkage else 0)
  length = sizes.shrunk(size.length, shrinkage else 0)
  if min(width, length) < sizes.min_side {
    refuse(:range, "a piece can't shrink below {sizes.min_side} on a side")
  }

  Piece { width, length, skew: skew else 0 }
}

fn value_of(word: Str, key: Str) -> Text {
  word.strip_prefix("{key}=") else refuse(:syntax, "expected {key}=")
}

fn parse_name(word: Str) -> Name {
  Name.of(word) else refuse(:syntax, "a name is 1 to 32 of a-z, 0-9, - and _")
}

fn parse_rectangle(word: Str) -> Rectangle {
  claim if succeeds {
    size_in(word) is some((width, length)) and result.width == width and result.length == length
  }

  (width, rest) = word.cut('x')
  length = rest else refuse(:syntax, "expected a size such as 500x1000")
  Rectangle {
    width: parse_number(width, "a width", sizes.min_side, sizes.max_width),
    length: parse_number(length, "a length", sizes.min_side, sizes.max_length),
  }
}

fn parse_shrinkage(word: Str) -> Shrinkage { parse_number(word, "shrink", 0, sizes.max_shrinkage) }

fn parse_stack_height(word: Str) -> StackHeight {
  parse_number(word, "stack", 1, catalog.max_stack_height)
}

fn parse_places(word: Str) -> Places {
  Places.of(parse_number(word, "the number of places", 0, outfeed.max_places))
    else refuse(:range, "an outfeed needs at least {outfeed.min_places} places")
}

fn parse_report_number(word: Str) -> Int {
  parse_number(word, "a report's number", 0, Int.max_value())
}

fn parse_number(word: Str, what: Str, low: Int, high: Int) -> Int {
  claim if succeeds { low <= result <= high and parsed_int(word) == result }

  digits = word.trim_prefix("-")
  if digits.is_empty() or not digits.bytes.all(c => c.is_digit()) {
    refuse(:syntax, "{what} must be a whole number")
  }

  if word.to_int() is some(number) and low <= number <= high { return number }
  refuse(:range, "{what} must be from {low} to {high}")
}

// ## What a request's words mean, as README.md has it

spec fn is_entry_of(words: [Str], linen: Linen) -> Bool {
  [name, size, shrink, packet, stack] = words else return false
  name == linen.name
    and size_in(size) == (linen.size.width, linen.size.length)
    and shrink.starts_with("shrink=")
    and parsed_int(shrink[7..]) == linen.max_shrinkage
    and packet.starts_with("packet=")
    and size_in(packet[7..]) == (linen.packet.width, linen.packet.length)
    and stack.starts_with("stack=")
    and parsed_int(stack[6..]) == linen.stack_height
}

// Overlapping pieces are all rejected, so this says only that there are several.
spec fn is_load_of(words: [Str], load: Load) -> Bool {
  if words.has("OVERLAP") { return load.layers.size > 1 }
  load.layers.size == 1 and is_piece_of(words, load.layers[0].piece)
}

spec fn is_piece_of(words: [Str], piece: Piece) -> Bool {
  if words.is_empty() { return false }
  (width, length) = size_in(words[0]) else return false
  kept = 100 - (option_in(words[1..], "shrink") else 0)
  piece.width == width * kept / 100
    and piece.length == length * kept / 100
    and piece.skew == (option_in(words[1..], "skew") else 0)
}

spec fn is_take_of(words: [Str], command: Command) -> Bool {
  :take_stack(stack, run, packer) = command else return false
  if words.size < 2 or parsed_int(words[0]) != stack { return false }
  name = packer else return is_run_of(words[1..], run)
  is_run_of(words[1..2], run)
    and words[2..] is [word]
    and word.starts_with("by=")
    and word[3..] == name
}

spec fn is_run_of(words: [Str], run: RunName?) -> Bool {
  name = run else return words.is_empty()
  words is [word] and word.starts_with("run=") and word[4..] == name
}

spec fn size_in(word: [u8]) -> (Int, Int)? {
  (first, rest) = word.cut('x')
  second = try rest
  width = try parsed_int(first)
  length = try parsed_int(second)
  (width, length)
}

spec fn option_in(options: [Str], key: [u8]) -> Int? {
  last = try options.last()
  (name, rest) = last.cut('=')
  if name == key and rest is some(value) { return parsed_int(value) }
  option_in(options[..options.size - 1], key)
}

// A piece that's fed at an entry's size, with any shrinkage that the entry allows, has one of that
// entry's possible sizes. So the machine's claims keep it off every other linen's stack.
pub proof fn feeds_a_possible_size(line: Str, linen: Linen) {
  spec words = line.words().list()

  require words.size >= 3, words[0] == "FEED", not words[2..].has("OVERLAP")
  require size_in(words[2]) == (linen.size.width, linen.size.length)
  require 0 <= (option_in(words[3..], "shrink") else 0) <= linen.max_shrinkage

  claim if parse_opening(line) returns opening {
    opening is :whole(:feed(_, load)) and could_be(load.layers[0].piece, linen)
  }

  percent = option_in(words[3..], "shrink") else 0
  if parse_opening(line) returns :whole(:feed(_, load)) {
    is_possible_at(percent, load.layers[0].piece, linen)
  }
}

proof fn is_possible_at(percent: Int, piece: Piece, linen: Linen) {
  require 0 <= percent <= linen.max_shrinkage
  require piece.width == linen.size.width * (100 - percent) / 100
  require piece.length == linen.size.length * (100 - percent) / 100
  claim could_be(piece, linen)
}
