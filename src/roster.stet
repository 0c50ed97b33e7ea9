// The choir's singers, and the sections that they sing in.
import csv
import unicode

pub data Singer { name: Text, address: Text }
pub data Member { singer: Singer, sections: List<Text> }  // Each section is a `section_key`.
pub data InvalidRoster { reason: Text }

pub type Roster { pub readonly members: List<Member> }
  // Nobody is listed twice.
  claim every j in 0..@members.size {
    every i in 0..j { @members[i].singer != @members[j].singer }
  }

data Row is csv.Csv { name: Text, section: Text, address: Text }

pub fn section_key(section: Str) -> Text { unicode.name_key(section) }

// Reads CSV with the columns name, section and address. A singer has a row for each section.
pub fn parse(text: Str) -> Roster {
  rows = read_rows(text) catch e {
    fail match e {
      csv.ParseError(problem) => InvalidRoster { reason: "{problem}" }
      csv.RecordError(problem) => InvalidRoster { reason: "{problem}" }
      InvalidRoster(problem) => problem
    }
  }

  if rows.is_empty() { fail InvalidRoster { reason: "it lists no singers" } }

  Roster.of_rows(rows)
}

fn Roster.of_rows(rows: [Row]) -> Roster {
  // Every row puts its singer in its section, and nothing else puts anyone in one.
  claim every row in rows {
    any member in result.members {
      is_about(row, member.singer) and member.sections.has(section_key(row.section))
    }
  }

  claim every member in result.members {
    every section in member.sections {
      any row in rows {
        is_about(row, member.singer) and section == section_key(row.section)
      }
    }
  }

  // It takes both a name and an address to identify a singer, since a couple may share a phone,
  // and two singers may share a name.
  var members = Map<(Text, Text), Member>()
  for at, row in rows {
    invariant every key, member in members {
      key.0 == unicode.name_key(member.singer.name) and key.1 == member.singer.address
    }

    invariant every done in rows[..at] {
      any _, member in members {
        is_about(done, member.singer) and member.sections.has(section_key(done.section))
      }
    }

    invariant every _, member in members {
      every section in member.sections {
        any source in rows {
          is_about(source, member.singer) and section == section_key(source.section)
        }
      }
    }

    singer = Singer { name: unicode.trim(row.name), address: unicode.trim(row.address) }
    identity = (unicode.name_key(singer.name), singer.address)
    edit member = members.get_or_insert(identity, Member { singer, sections: [] })
    member.sections.push_unique(section_key(row.section))
  }

  Roster { members: members.values() }
}

spec fn is_about(row: Row, singer: Singer) -> Bool {
  unicode.name_key(unicode.trim(row.name)) == unicode.name_key(singer.name)
    and unicode.trim(row.address) == singer.address
}

fn read_rows(text: Str) -> List<Row> {
  var reader = csv.named_reader(text, ','), rows = List<Row>()
  reader.rename_columns(name => name.trim().lower_ascii())
  while reader.next() {
    // A spreadsheet saves an empty row as a line of commas.
    if reader.row.all(cell => is_blank(cell)) { continue }

    row = reader.decode<Row>()
    if is_blank(row.name) or is_blank(row.section) or is_blank(row.address) {
      fail InvalidRoster {
        reason: "line {reader.line}: a singer needs a name, a section and an address",
      }
    }

    rows.push(row)
  }

  rows
}

fn is_blank(cell: Str) -> Bool { unicode.trim(cell).is_empty() }

pub fn Roster.has_section(self, section: Str) -> Bool {
  claim result == any member in @members { member.sections.has(section_key(section)) }

  key = section_key(section)
  @members.any(member => member.sections.has(key))
}

pub fn Member.sings_in_any(self, sections: [Text]) -> Bool {
  sections.any(section => @sections.has(section_key(section)))
}

pub spec fn Roster.is_in_any(self, singer: Singer, sections: [Text]) -> Bool {
  any member in @members {
    member.singer == singer
      and any section in sections { member.sections.has(section_key(section)) }
  }
}

// Returns the singers in any of these sections, once each, in the roster's order.
pub fn Roster.singers_in(self, sections: [Text]) -> List<Singer> {
  claim every singer: Singer { result.has(singer) == @is_in_any(singer, sections) }
  claim every j in 0..result.size {
    every i in 0..j { result[i] != result[j] }
  }

  @members.filter(member => member.sings_in_any(sections)).map(member => member.singer)
}
