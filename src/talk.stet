// Reading a room's log, and adding to it.
import server/backend { Tx, User }
import ../share/limits { lines_kept }
import ./access
import ./line { Event, Line }
import ./naming
import ./state { State }

pub type Message = line.Message

pub data ShownLine { key number: Int, author: Text, words: Text, is_speech: Bool, at: Moment }

// Gives the oldest first.
export query recent(user: User, db: State, id: Text) -> List<ShownLine> {
  access.lines(db, access.member(db, user, id)).map(((key, saved)) => ShownLine {
    number: key.1,
    author: naming.name_in(db, id, saved.author_id),
    words: saved.event.words(),
    is_speech: saved.event is :said(_),
    at: saved.at,
  })
}

export mutation say(user: User, edit db: State, edit tx: Tx, id: Text, message: Message) {
  record(edit db, tx, access.member(db, user, id).room_id, :said(message))
}

// Adds a line in the name of whoever is making this change, and drops the oldest if need be.
pub fn record(edit db: State, tx: Tx, room_id: Str, event: Event) {
  number = next_number(db, room_id)
  db.lines.insert((room_id, number), Line { author_id: tx.user_id, at: tx.now, event })
  db.lines.remove((room_id, number - lines_kept))
}

fn next_number(db: State, room_id: Str) -> Int {
  // It follows the newest line, so a change that adds two lines never drops the first of them.
  claim every earlier: Int {
    if db.lines.row((room_id, earlier)) is not none {
      earlier < result and db.lines.row((room_id, result - 1)) is not none
    }
  }

  newest = db.lines.all().under(room_id).reversed().limit(1).keys().first()
  (newest?.1 else 0) + 1
}
