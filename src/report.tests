import ./ledger { Ledger }
import ./samples { choir, rehearsal, venue_change }

test "the report says how far each singer got" {
  var book = Ledger.new(choir())
  ids = book.apply(rehearsal("monday", "Crypt", ["alto", "tenor", "bass"]))
  for id in ids[..3] { _ = book.next_call(id) }
  book.settle(ids[0], :delivered)
  book.settle(ids[1], :refused)
  _ = book.apply(venue_change("monday", "Hall"))

  report = Report.new(book.rehearsals, [])
  expect not report.is_all_clear()
  expect report.text().lines() == [
    "Still owed 4 messages:",
    "- Ann (+441): monday is at Hall. Last told Crypt.",
    "- Bea (+442): monday is at Hall. No notice is confirmed. The service refused the last message.",
    "- Cal (+443): monday is at Hall. No notice is confirmed. A message naming Crypt may have arrived.",
    "- Dov (+444): monday is at Hall. No notice is confirmed.",
  ]
}

test "it's all clear once everyone is told, unless some input was refused" {
  var book = Ledger.new(choir())
  for id in book.apply(rehearsal("monday", "Crypt", ["alto"])) {
    _ = book.next_call(id)
    book.settle(id, :delivered)
  }

  clear = Report.new(book.rehearsals, [])
  expect clear.is_all_clear() and clear.text() == "Nobody is owed a message.\n"

  troubled = Report.new(book.rehearsals, ["line 2: two\nlines"])
  expect not troubled.is_all_clear()
  expect troubled.text()
    == "Nobody is owed a message.\nInput that wasn't acted on:\n- line 2: two\u{fffd}lines\n"
}
