import ./samples { choir, rehearsal, venue_change }

fn Ledger.owed_names(self) -> List<Text> {
  @rehearsals.flat_map(event => event.owed().map(owed => "{event.id} {owed.singer.name}"))
}

fn Ledger.deliver(edit self, id: RecipientId) {
  expect @next_call(id) is not none
  @settle(id, :delivered)
}

test "a rehearsal is owed to the singers of its sections, until they're told" {
  var ledger = Ledger.new(choir())
  ids = ledger.apply(rehearsal("r1", "Crypt", ["alto", "tenor"]))
  expect ledger.owed_names() == ["r1 Ann", "r1 Bea", "r1 Cal"]
  ledger.deliver(ids[1])
  expect ledger.owed_names() == ["r1 Ann", "r1 Cal"]
}

test "a venue change concerns only its own rehearsal" {
  var ledger = Ledger.new(choir())
  for id in ledger.apply(rehearsal("r1", "Crypt", ["alto"])) { ledger.deliver(id) }
  for id in ledger.apply(rehearsal("r2", "Crypt", ["tenor"])) { ledger.deliver(id) }
  ids = ledger.apply(venue_change("r2", "Hall"))
  expect ledger.owed_names() == ["r2 Bea", "r2 Cal"]
  expect ids.map(id => ledger.recipient(id).singer.name) == ["Bea", "Cal"]
  expect ledger.next_call(ids[0])?.message.replaces == "Crypt"
}

test "naming the same venue again changes nothing" {
  var ledger = Ledger.new(choir())
  for id in ledger.apply(rehearsal("r1", "Crypt ", ["alto"])) { ledger.deliver(id) }
  expect not ledger.apply(venue_change(" r1", " Crypt")).any(id => ledger.needs_call(id))
}

test "naming the same venue again doesn't repeat a refused message" {
  var ledger = Ledger.new(choir())
  for id in ledger.apply(rehearsal("r1", "Crypt", ["alto"])) {
    _ = ledger.next_call(id)
    ledger.settle(id, :refused)
  }

  expect not ledger.apply(venue_change("r1", "Crypt")).any(id => ledger.needs_call(id))
}

test "an announcement that doesn't fit is refused whole" {
  var ledger = Ledger.new(choir())
  _ = ledger.apply(rehearsal("r1", "Crypt", ["alto"]))

  expect ledger.apply(rehearsal("r1", "Hall", ["bass"])) fails InvalidAnnouncement {
    reason: `the rehearsal "r1" has already been announced`,
  }

  expect ledger.apply(rehearsal("r2", "Hall", ["bass", "altos"])) fails InvalidAnnouncement {
    reason: `the roster has no section "altos"`,
  }

  expect ledger.apply(venue_change("r2", "Hall")) fails InvalidAnnouncement {
    reason: `no rehearsal "r2" has been announced`,
  }

  expect ledger.rehearsals.map(kept => kept.venue) == ["Crypt"]
  expect ledger.owed_names() == ["r1 Ann", "r1 Bea"]
  expect ledger.apply(rehearsal("r2", "Hall", ["bass"])).size == 1
}

test "ids and venues keep their case, and lose the spaces around them" {
  var ledger = Ledger.new(choir())
  for id in ledger.apply(rehearsal(" R1 ", "Crypt", ["bass"])) { ledger.deliver(id) }
  for id in ledger.apply(rehearsal("r1", "Crypt", ["bass"])) { ledger.deliver(id) }
  _ = ledger.apply(venue_change("R1", "crypt"))
  expect ledger.owed_names() == ["R1 Dov"]
}
