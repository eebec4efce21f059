// The keys that a round's rows are saved under. They're tuples that begin with the room's id, since
// the store can't find all of a room's rows by a record's first field.
//
// Code makes them here, from someone who is known to be in the room. Claims and rules write them
// out for themselves, so that a slip here is noticed.
import ../share/cards { Card }
import ./access { Member }

pub type RoundKey = (Text, Int)                   // room and round
pub type FlagKey = (Text, Int, Int)               // room, round and card
pub type NoteOrGuessKey = (Text, Int, Int, Text)  // room, round, card and writer
pub type ScratchOrderKey = (Text, Int, Text)      // room, round and writer

pub fn for_round(member: Member, number: Int) -> RoundKey { (member.room_id, number) }

pub fn for_flag(member: Member, number: Int, card: Card) -> FlagKey {
  (member.room_id, number, Int(card))
}

pub fn for_note_or_guess(writer: Member, number: Int, card: Card) -> NoteOrGuessKey {
  (writer.room_id, number, Int(card), writer.id)
}

pub fn for_scratch_order(writer: Member, number: Int) -> ScratchOrderKey {
  (writer.room_id, number, writer.id)
}
