// Every rehearsal, and the conversation about it with each of its singers. Nothing is ever removed,
// so whoever is still owed a message can be read off at any time.
import unicode
import ./announcements { Announcement, InvalidAnnouncement, NewRehearsal, VenueChange }
import ./conversation { Call, Conversation, Fate }
import ./roster { Roster, Singer }

pub data Recipient { singer: Singer, conversation: Conversation }
pub data Rehearsal { id: Text, when: Text, venue: Text, recipients: List<Recipient> }

// The positions of a rehearsal in the ledger, and of a recipient in that rehearsal.
pub data RecipientId { rehearsal: Size, position: Size }

pub type Ledger {
  pub readonly roster: Roster,
  pub readonly rehearsals: List<Rehearsal> = [],
  positions: Map<Text, Size> = Map(),  // of each rehearsal, by its id
}
  // An id finds its own rehearsal, so no two rehearsals have the same one.
  claim every position, rehearsal in @rehearsals { @positions.get(rehearsal.id) == position }
  claim every id, position in @positions {
    position < @rehearsals.size and @rehearsals[position].id == id
  }

pub spec fn Ledger.has(self, id: RecipientId) -> Bool {
  id.rehearsal < @rehearsals.size and id.position < @rehearsals[id.rehearsal].recipients.size
}

// A rehearsal needs a new id, and a singer in each of its sections. A venue change needs a known
// id.
pub spec fn Ledger.accepts(self, announcement: Announcement) -> Bool {
  is_known = any rehearsal in @rehearsals { rehearsal.id == id_in(announcement) }
  match announcement {
    :rehearsal(announced) => not is_known
      and every section in announced.sections { @roster.has_section(section) }
    :venue_change(_) => is_known
  }
}

// A rehearsal is added to the others, and a venue change moves its own rehearsal and no other.
// Nothing else has changed since `earlier`.
pub spec fn Ledger.is_after(self, earlier: Ledger, announcement: Announcement) -> Bool {
  count = earlier.rehearsals.size
  @roster == earlier.roster and match announcement {
    :rehearsal(announced) => @rehearsals.size == count + 1
      and is_as_announced(@rehearsals[count], announced, @roster)
      and every i, was in earlier.rehearsals { @rehearsals[i] == was }
    :venue_change(change) => @rehearsals.size == count and every i, was in earlier.rehearsals {
      if was.id == unicode.trim(change.id) and was.venue != unicode.trim(change.venue) {
        @rehearsals[i].has_moved(was, unicode.trim(change.venue))
      } else {
        @rehearsals[i] == was
      }
    }
  }
}

// It's the same rehearsal at this venue, and its singers have been told what they had been.
spec fn Rehearsal.has_moved(self, earlier: Rehearsal, venue: Str) -> Bool {
  @id == earlier.id
    and @when == earlier.when
    and @venue == venue
    and @recipients.size == earlier.recipients.size
    and every i, was in earlier.recipients {
      @recipients[i].singer == was.singer
        and @recipients[i].conversation.is_after_move(was.conversation, venue)
    }
}

// The rehearsal is as announced, and is for the singers of those sections, once each. None of them
// has been sent anything.
spec fn is_as_announced(rehearsal: Rehearsal, announced: NewRehearsal, choir: Roster) -> Bool {
  recipients = rehearsal.recipients
  rehearsal.id == unicode.trim(announced.id)
    and rehearsal.when == unicode.trim(announced.when)
    and rehearsal.venue == unicode.trim(announced.venue)
    and (every singer: Singer {
      (any recipient in recipients { recipient.singer == singer })
        == choir.is_in_any(singer, announced.sections)
    })
    and (every j in 0..recipients.size {
      every i in 0..j { recipients[i].singer != recipients[j].singer }
    })
    and every recipient in recipients { recipient.conversation.is_new() }
}

pub fn Ledger.new(take singers: Roster) -> Ledger {
  claim result.roster == singers and result.rehearsals.is_empty()

  Ledger { roster: singers }
}

// Returns the recipients of the rehearsal that the announcement is about.
pub fn Ledger.apply(edit self, announcement: Announcement) -> List<RecipientId> {
  claim succeeds == (old self).accepts(announcement)
  claim if succeeds { @is_after(old self, announcement) } else { identical(self, old self) }
  claim if succeeds {
    every id: RecipientId {
      result.has(id) == (@has(id) and @rehearsals[id.rehearsal].id == id_in(announcement))
    }
  }

  // When a rehearsal moves, everyone who isn't known to have the new venue needs a call, whatever
  // became of their earlier messages.
  claim every id: RecipientId {
    if (old self).has(id)
        and @rehearsals[id.rehearsal].venue != (old @rehearsals)[id.rehearsal].venue {
      @is_done(id) == not @recipient(id).conversation.is_owed(@rehearsals[id.rehearsal].venue)
    }
  }

  rehearsal = match announcement {
    :rehearsal(announced) => @add_rehearsal(announced)
    :venue_change(change) => @change_venue(change)
  }

  @recipients_of(rehearsal)
}

spec fn id_in(announcement: Announcement) -> Str {
  match announcement {
    :rehearsal(announced) => unicode.trim(announced.id)
    :venue_change(change) => unicode.trim(change.id)
  }
}

fn Ledger.recipients_of(self, rehearsal: Size) -> List<RecipientId> {
  claim every id: RecipientId { result.has(id) == (@has(id) and id.rehearsal == rehearsal) }

  ids = List.filled_by(@rehearsals[rehearsal].recipients.size, position => {
    RecipientId { rehearsal, position }
  })

  prove every id: RecipientId {
    if @has(id) and id.rehearsal == rehearsal { ids[id.position] == id }
  }

  ids
}

fn Ledger.add_rehearsal(edit self, announced: NewRehearsal) -> Size {
  id = unicode.trim(announced.id)
  if @positions.has(id) {
    fail InvalidAnnouncement { reason: "the rehearsal \"{id}\" has already been announced" }
  }

  // A misspelled section would leave all of its singers out.
  if announced.sections.first_where(section => not @roster.has_section(section)) is some(section) {
    fail InvalidAnnouncement { reason: "the roster has no section \"{section}\"" }
  }

  position = @rehearsals.size
  @positions[id] = position
  @rehearsals.push(Rehearsal {
    id,
    when: unicode.trim(announced.when),
    venue: unicode.trim(announced.venue),
    recipients: @roster.singers_in(announced.sections)
      .map(singer => { Recipient { singer, conversation: Conversation.new() } }),
  })

  position
}

fn Ledger.change_venue(edit self, change: VenueChange) -> Size {
  id = unicode.trim(change.id)
  position = @positions.get(id)
    else fail InvalidAnnouncement { reason: "no rehearsal \"{id}\" has been announced" }
  venue = unicode.trim(change.venue)
  if @rehearsals[position].venue != venue { @rehearsals[position].move_to(venue) }
  position
}

fn Rehearsal.move_to(edit self, venue: Str) {
  claim @has_moved(old self, venue)

  @venue = venue
  for edit recipient in @recipients { recipient.conversation.note_move(venue) }
}

pub fn Ledger.recipient(self, id: RecipientId) -> read Recipient {
  @rehearsals[id.rehearsal].recipients[id.position]
}

pub spec fn Ledger.is_done(self, id: RecipientId) -> Bool {
  rehearsal = @rehearsals[id.rehearsal]
  rehearsal.recipients[id.position].conversation.is_done(rehearsal.venue)
}

// Nothing has changed since `earlier`, except perhaps the conversation with this recipient.
pub spec fn Ledger.is_same_but_for(self, earlier: Ledger, id: RecipientId) -> Bool {
  @roster == earlier.roster
    and @rehearsals.size == earlier.rehearsals.size
    and every i, was in earlier.rehearsals {
      now = @rehearsals[i]
      now.id == was.id
        and now.when == was.when
        and now.venue == was.venue
        and now.recipients.size == was.recipients.size
        and every j, other in was.recipients {
          now.recipients[j].singer == other.singer
            and ((i == id.rehearsal and j == id.position) or now.recipients[j] == other)
        }
    }
}

pub fn Ledger.needs_call(self, id: RecipientId) -> Bool {
  claim result == not @is_done(id)

  @recipient(id).conversation.needs_call(@rehearsals[id.rehearsal].venue)
}

// Ask for this just before making the call, so that it has the latest venue.
pub fn Ledger.next_call(edit self, id: RecipientId) -> Call? {
  claim if result is some(call) {
    (call.action is :send) == (call.message.venue == @rehearsals[id.rehearsal].venue)
  }

  claim (result is none) == (old self).is_done(id)
  claim if result is none { @is_done(id) }
  claim @is_same_but_for(old self, id)
  claim @recipient(id).conversation.unsettled == result?.message

  // A message in doubt stays as it was, and a new one has a number that none has had.
  spec was = (old self).recipient(id).conversation
  claim @recipient(id).conversation.confirmed == was.confirmed
  claim @recipient(id).conversation.message_count >= was.message_count
  claim if result is some(call) {
    if was.unsettled is some(message) {
      call.message == message
    } else {
      call.message.number > was.message_count
    }
  }

  edit rehearsal = @rehearsals[id.rehearsal]
  rehearsal.recipients[id.position].conversation.next_call(rehearsal.venue)
}

pub fn Ledger.settle(edit self, id: RecipientId, fate: Fate) {
  // A receipt settles this recipient's message, and nobody else's.
  claim @recipient(id).conversation.is_after_receipt((old self).recipient(id).conversation, fate)
  claim @is_same_but_for(old self, id)

  @rehearsals[id.rehearsal].recipients[id.position].conversation.settle(fate)
}

// Returns the recipients who aren't known to have this rehearsal's venue as their latest word.
pub fn Rehearsal.owed(self) -> List<Recipient> {
  claim every recipient in @recipients {
    result.has(recipient)
      == not (conversation.last_venue(recipient.conversation.confirmed) == @venue
        and recipient.conversation.unsettled is none)
  }

  @recipients.filter(recipient => recipient.conversation.is_owed(@venue))
}
