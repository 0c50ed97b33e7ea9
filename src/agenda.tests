fn singer(position: Size) -> RecipientId { RecipientId { rehearsal: 0, position } }

test "turns come in order, and nobody gets two" {
  now = Clock.monotonic()
  var agenda = Agenda.new()
  for position in [2, 0, 2, 1] { agenda.add(singer(position), now) }
  expect agenda.take_due(now) == singer(2)

  agenda.add(singer(2), now)
  expect agenda.take_due(now) == singer(0) and agenda.take_due(now) == singer(1)
  expect agenda.take_due(now) is none and not agenda.is_empty()

  for position in 0..3 { agenda.release(singer(position)) }
  expect agenda.is_empty()
}

test "a retry doesn't hold up the others" {
  now = Clock.monotonic()
  var agenda = Agenda.new()
  agenda.add(singer(0), now)
  _ = agenda.take_due(now)
  delay = agenda.retry_later(singer(0), now, 0)

  agenda.add(singer(1), now + 1ms)
  expect agenda.take_due(now + 1ms) == singer(1)
  expect agenda.take_due(now + delay - 1ms) is none
  expect agenda.take_due(now + delay) == singer(0)
}

test "the delay doubles up to a minute, less up to half for jitter" (chance: Int) {
  var agenda = Agenda.new(), now = Clock.monotonic()
  agenda.add(singer(0), now)
  for longest in [1s, 2s, 4s, 8s, 16s, 32s, 1m, 1m] {
    expect agenda.take_due(now) == singer(0)
    delay = agenda.retry_later(singer(0), now, chance)
    expect longest / 2 <= delay <= longest
    now += delay
  }
}
