// Every rehearsal, and the conversation about it with each of its singers. Nothing is ever removed,
// so whoever is still owed a message can be read off at any time.
import unicode
import ./announcements { Announcement, InvalidAnnouncement, NewRehearsal, VenueChange }
import ./conversation { Call, Conversation, Fate }
import ./roster { Roster, Singer }

pub data Recipient { singer: Singer, conversation: Conversation }
pub data Rehearsal { id: Text, when: Text, venue: Text, recipients: List<Recipient> }

// The positions of a rehearsal in the ledger, and of a recipient in that rehearsal.
pub data RecipientId { rehearsal: Size, position: Size }

pub type Ledger {
  roster: Roster,
  pub readonly rehearsals: List<Rehearsal> = [],
  positions: Map<Text, Size> = Map(),  // of each rehearsal, by its id
}

pub fn Ledger.new(take singers: Roster) -> Ledger { Ledger { roster: singers } }

// Returns the recipients of the rehearsal that the announcement is about. A refused announcement
// changes nothing.
pub fn Ledger.apply(edit self, announcement: Announcement) -> List<RecipientId> {
  rehearsal = match announcement {
    :rehearsal(announced) => @add_rehearsal(announced)
    :venue_change(change) => @change_venue(change)
  }

  List.filled_by(@rehearsals[rehearsal].recipients.size, position => {
    RecipientId { rehearsal, position }
  })
}

fn Ledger.add_rehearsal(edit self, announced: NewRehearsal) -> Size {
  id = unicode.trim(announced.id)
  if @positions.has(id) {
    fail InvalidAnnouncement { reason: "the rehearsal \"{id}\" has already been announced" }
  }

  // A misspelled section would leave all of its singers out.
  if announced.sections.first_where(section => not @roster.has_section(section)) is some(section) {
    fail InvalidAnnouncement { reason: "the roster has no section \"{section}\"" }
  }

  position = @rehearsals.size
  @positions[id] = position
  @rehearsals.push(Rehearsal {
    id,
    when: unicode.trim(announced.when),
    venue: unicode.trim(announced.venue),
    recipients: @roster.singers_in(announced.sections)
      .map(singer => { Recipient { singer, conversation: Conversation.new() } }),
  })

  position
}

fn Ledger.change_venue(edit self, change: VenueChange) -> Size {
  id = unicode.trim(change.id)
  position = @positions.get(id)
    else fail InvalidAnnouncement { reason: "no rehearsal \"{id}\" has been announced" }
  @rehearsals[position].venue = unicode.trim(change.venue)
  position
}

pub fn Ledger.recipient(self, id: RecipientId) -> read Recipient {
  @rehearsals[id.rehearsal].recipients[id.position]
}

pub fn Ledger.needs_call(self, id: RecipientId) -> Bool {
  @recipient(id).conversation.needs_call(@rehearsals[id.rehearsal].venue)
}

// Ask for this just before making the call, so that it has the latest venue.
pub fn Ledger.next_call(edit self, id: RecipientId) -> Call? {
  claim if result is some(call) {
    (call.action is :send) == (call.message.venue == @rehearsals[id.rehearsal].venue)
  }

  edit rehearsal = @rehearsals[id.rehearsal]
  rehearsal.recipients[id.position].conversation.next_call(rehearsal.venue)
}

pub fn Ledger.settle(edit self, id: RecipientId, fate: Fate) {
  @rehearsals[id.rehearsal].recipients[id.position].conversation.settle(fate)
}

// Returns the recipients who aren't known to have this rehearsal's venue as their latest word.
pub fn Rehearsal.owed(self) -> List<Recipient> {
  claim every recipient in @recipients {
    result.has(recipient)
      == not (conversation.last_venue(recipient.conversation.confirmed) == @venue
        and recipient.conversation.unsettled is none)
  }

  @recipients.filter(recipient => recipient.conversation.is_owed(@venue))
}
