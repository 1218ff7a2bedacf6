import ./journal { small_journal }

test "a poll that names another run is told so, even if its number is expired or yet to come" {
  total = each(0..8)
  var state = State { run_name: "a", journal: small_journal(total), started: none }
  seen = each(0..9)
  now = Clock.monotonic()
  expect state.answer(:poll(seen, "ab"), now) fails Refusal { code: :restarted, .. }

  // With this run's name, it's as if it gave none.
  named = state.answer(:poll(seen, "a"), now) catch refusal { replies.refused(refusal) }
  plain = state.answer(:poll(seen, none), now) catch refusal { replies.refused(refusal) }
  expect named == plain
  expect named.starts_with("OK ") == (total - 3 <= seen <= total)
}
