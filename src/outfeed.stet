// Where finished stacks wait to be taken. It hears every report, so that it can know a stack by the
// number of its STACK report.
import ./refusal { Refusal, refuse }
import ./reports { NumberedReport, Report, stacks_in }

pub const min_places = 4
pub const max_places = 100

// With 0 there's no outfeed, and finished stacks vanish.
pub type Places = Int where it == 0 or min_places <= it <= max_places

pub type Outfeed {
  pub readonly places: Places = 0,
  pub readonly waiting: List<Frozen<NumberedReport>> = [],  // frozen, as each command copies it
  latest: Int = 0,                                          // the latest report's number
  pub readonly heard: ProofOnly<List<Report>> = proof_only([]),
  pub readonly set_after: ProofOnly<Int> = proof_only(0),  // `latest` when it was given its places
  pub readonly taken: ProofOnly<List<Int>> = proof_only([]),
}
  claim 0 <= @set_after <= @latest and @latest == @heard.size

  // No more wait than there are places. They're listed as they were reported, oldest first.
  claim @waiting.size <= @places
  claim every stack in @waiting { @heard.get(stack.number - 1) == stack.report }
  claim every later in 0..@waiting.size {
    every earlier in 0..later { @waiting[earlier].number < @waiting[later].number }
  }

  // Each stack that was finished with this outfeed waits until it's taken, and nothing else waits.
  claim every number: Int {
    @is_waiting(number) == (@has_received(number) and not @taken.has(number))
  }

  // None is taken twice.
  claim every number in @taken {
    number <= @latest and @taken.count(each => each == number) == 1
  }

pub spec fn Outfeed.is_waiting(self, number: Int) -> Bool {
  any stack in @waiting { stack.number == number }
}

pub spec fn Outfeed.has_received(self, number: Int) -> Bool {
  @places > 0 and @set_after < number <= @heard.size and @heard[number - 1].event is :stack(_)
}

pub fn Outfeed.new() -> Outfeed { Outfeed {} }

pub fn Outfeed.set_places(edit self, places: Places) {
  proved require @waiting.is_empty()

  @places = places
  @set_after = proof_only(@latest)
}

pub fn Outfeed.has_room_for(self, stacks: Int) -> Bool {
  claim result == @could_hold(stacks)

  @places == 0 or stacks <= @places - @waiting.size
}

pub spec fn Outfeed.could_hold(self, stacks: Int) -> Bool {
  @places == 0 or @waiting.size + stacks <= @places
}

pub fn Outfeed.receive(edit self, happened: [Report]) {
  proved require @could_hold(stacks_in(happened))
  claim @heard == old @heard + happened
  claim @waiting.size == (old @waiting).size + if @places > 0 { stacks_in(happened) } else { 0 }

  for report in happened { @hear(report) }
}

fn Outfeed.hear(edit self, report: Report) {
  proved require @could_hold(Int(report.event is :stack(_)))
  claim @heard == old @heard + [report]

  @heard = proof_only(@heard + [report])
  @latest += 1
  if @places > 0 and report.event is :stack(_) {
    @waiting.push(Frozen.of(NumberedReport { number: @latest, report }))
  }
}

pub fn Outfeed.take_stack(edit self, number: Int) {
  claim if old @is_waiting(number) {
    succeeds and @taken == old @taken + [number] and @waiting.size == (old @waiting).size - 1
  } else {
    fails Refusal { code: :absent, .. } and identical(self, old self)
  }

  at = @waiting.find_where(stack => stack.number == number)
    else refuse(:absent, "stack {number} isn't waiting")
  @waiting.remove(at)
  @taken = proof_only(@taken + [number])
}
