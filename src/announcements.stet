// The manager's input, which has one JSON object on each line.
import json { Json }
import unicode

pub type Announcement = rehearsal(NewRehearsal) | venue_change(VenueChange)
pub Announcement is Json { tag = :member("type") }

pub data NewRehearsal { id: Words, when: Words, venue: Words, sections: Sections }
pub data VenueChange { id: Words, venue: Words }
pub data InvalidAnnouncement { reason: Text }

pub type Words = Text where not unicode.trim(it).is_empty(), "can't be blank"
pub type Sections = List<Text> where it.size > 0, "can't be empty"

// An unknown field is refused, or a new time in a venue change would be dropped without a word.
pub fn parse(line: [u8]) -> Announcement {
  json.decode_strict<Announcement>(line) catch e {
    // The parser only sees this line, so its line number would mislead.
    message = "{e}"
    fail InvalidAnnouncement { reason: message.trim_prefix("line 1: ") }
  }
}
