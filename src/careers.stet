// A trainee's own career in a series.
import calls { Seen }
import server/backend { Tx, User }
import server/private_rows { Private }
import ../share/career { Career, Move, Place, Refusal }
import ../share/story { Story }
import ./access
import ./state { SavedCareer, State }

export query mine(user: User, db: State, series_id: Text) -> Story {
  access.story_of(db, user, series_id, user.id)
}

export query mentors_note(user: User, db: State, series_id: Text) -> Text {
  access.note(db, user, series_id, user.id)
}

// Beginning again does nothing, since a fresh start would undo the signed deals.
export mutation begin(user: User, edit db: State, edit tx: Tx, series_id: Text) {
  if db.careers.has((series_id, user.id)) { return }
  class_id = access.class_to_begin_in(db, user, series_id)
  save(user, edit db, series_id, SavedCareer { career: Career {}, last_played: tx.now, class_id })
}

// `seen` keeps a screen that's behind from answering an offer that it hasn't shown.
export mutation answer(
  user: User,
  edit db: State,
  edit tx: Tx,
  series_id: Text,
  seen: Seen<Place>,
  move: Move,
) {
  so_far = mine(user, db, series_id)
  seen.check_unchanged(
    so_far.career.place(),
    "You've already answered that, perhaps in another tab. Nothing more was signed.",
  )
  next = access.after_move(db, user, series_id, move) catch Refusal(refusal) {
    fail calls.invalid(so_far.explain(refusal))
  }

  saved = access.saved_career(db, user, series_id, user.id) else panic("they've begun it")
  save(user, edit db, series_id, SavedCareer { ..saved, career: next, last_played: tx.now })
}

fn save(user: User, edit db: State, series_id: Str, take saved: SavedCareer) {
  db.careers.put((series_id, user.id), Private(user.id, saved))
}
