// How a call says which round it's about, or which card or turn of that round. The store has its
// own keys, in src/keys.stet.
import ./cards { Card }

// `round` is its number in the room. The first is 1.
pub data RoundName { room_id: Text, round: Int }

pub data CardName { room_id: Text, round: Int, card: Card }

// A call names its turn so that a screen that's out of date can't play a later one.
pub data Turn { room_id: Text, round: Int, count: Int }

pub fn RoundName.card(self, card: Card) -> CardName {
  CardName { room_id: @room_id, round: @round, card }
}

pub fn Turn.round_name(self) -> RoundName { RoundName { room_id: @room_id, round: @round } }
