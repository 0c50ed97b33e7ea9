fn reason_against(line: Str) -> Text {
  _ = parse(line) catch e { return e.reason }
  "it was accepted"
}

test "both kinds of announcement are read" {
  expect parse(`{"type":"rehearsal","id":"r1","when":"Monday","venue":"Crypt","sections":["alto"]}`)
    == :rehearsal(NewRehearsal { id: "r1", when: "Monday", venue: "Crypt", sections: ["alto"] })
  expect parse(`{"type":"venue_change","id":"r1","venue":"Hall"}`)
    == :venue_change(VenueChange { id: "r1", venue: "Hall" })
}

test "a mistake is refused, and pointed out" {
  expect reason_against(`{"type":"venue_change","id":"r1","venue":" "}`)
    == `"venue": can't be blank`
  expect reason_against(`{"type":"rehearsal","id":"r","when":"1","venue":"Crypt","sections":[]}`)
    == `"sections": can't be empty`
  expect reason_against(`{"type":"venue_change","id":"r1"}`).contains("venue")
  expect reason_against(`{"type":"venue_change","id":"r","venue":"a","when":"1"}`)
    == "the name at column 45 isn't allowed here"
  expect reason_against(`{"type":"cancellation","id":"r1"}`).contains("type")
  expect parse("Monday at the crypt") fails InvalidAnnouncement { .. }
}
