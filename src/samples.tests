// A small choir and its announcements, for the tests of several modules.
import ./announcements { Announcement, NewRehearsal, VenueChange }
import ./roster { Roster }

pub const roster_csv = """
  name,section,address
  Ann,alto,+441
  Bea,alto,+442
  Cal,tenor,+443
  Dov,bass,+444
  Bea,tenor,+442
  """

pub fn choir() -> Roster {
  roster.parse(roster_csv) catch e { panic("{e.reason}") }
}

pub fn rehearsal(id: Str, venue: Str, take sections: List<Text>) -> Announcement {
  :rehearsal(NewRehearsal { id, when: id, venue, sections })
}

pub fn venue_change(id: Str, venue: Str) -> Announcement {
  :venue_change(VenueChange { id, venue })
}
