fn Timeline.run_then_stand(edit self, running: Size, standing: Size) {
  @set_time(@now + running)
  @stop()
  @set_time(@now + standing)
  expect @resume() == standing
}

test "a stop delays just what was due after its first moment" {
  var clock = Timeline.new()
  clock.run_then_stand(1000, 50)
  clock.run_then_stand(0, 7)
  expect [999, 1000, 1001].map(due => clock.time_of(due)) == [999, 1000, 1058]
  expect clock.forecast(1000) == 1057 and clock.downtime() == 57
}

test "only the stops of the last 10 m are kept, and the older ones still count" {
  var clock = Timeline.new()
  for _ in 0..1000 { clock.run_then_stand(250, 3) }

  expect clock.recent.size == 40
  expect clock.time_of(240_001) == 240_001 + 960 * 3
}
