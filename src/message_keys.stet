// The key by which the messaging service tells a new message from a repeat.
import ./ledger { RecipientId }

pub fn message_key(run_id: Str, id: RecipientId, number: Int) -> Text {
  "{run_id}-{id.rehearsal}-{id.position}-{number}"
}

// A key names one run, one recipient and one number, whatever the runs' ids look like.
pub proof fn keys_differ(
  run: Str,
  id: RecipientId,
  number: Int,
  other_run: Str,
  other_id: RecipientId,
  other_number: Int,
) {
  require number > 0 and other_number > 0
  claim (message_key(run, id, number) == message_key(other_run, other_id, other_number))
    == (run == other_run and id == other_id and number == other_number)

  // No number has a dash in it, so the three can be taken off the end, one at a time.
  last_part_differs(
    "{run}-{id.rehearsal}-{id.position}".bytes,
    number,
    "{other_run}-{other_id.rehearsal}-{other_id.position}".bytes,
    other_number,
  )
  last_part_differs(
    "{run}-{id.rehearsal}".bytes,
    id.position,
    "{other_run}-{other_id.rehearsal}".bytes,
    other_id.position,
  )
  last_part_differs(run.bytes, id.rehearsal, other_run.bytes, other_id.rehearsal)
}

proof fn last_part_differs(head: [u8], number: Int, other_head: [u8], other_number: Int) {
  require number >= 0 and other_number >= 0
  claim (head + ['-'] + signed_decimal(number) == other_head + ['-'] + signed_decimal(other_number))
    == (head == other_head and number == other_number)
}
