// What the mutation that answers an offer promises. Nothing calls this code, which is here to be
// proved.
import calls { Seen }
import server/backend { Tx, User }
import ../../share/career { Career, Move, Place }
import ../../share/offers { ScriptedOffer }
import ../careers
import ../state { State }

// The store's rules can't see a request, so they'd allow a server that refused every answer, or
// saved a different one.
pub fn send_answer(
  user: User,
  edit db: State,
  edit tx: Tx,
  series_id: Text,
  seen: Seen<Place>,
  move: Move,
) {
  claim succeeds
    == ((old db).career_at(series_id, user.id) is some(was)
      and (old db).careers.row((series_id, user.id))?.owner == user.id
      and was.place() == seen.value
      and was.turns.size < (old db).released_at(series_id, user.id)
      and (old db).next_offer(series_id, was) is some(next)
      and was.after(move, next.offer, next.needs) returns _)

  claim if succeeds
      and (old db).career_at(series_id, user.id) is some(was)
      and (old db).next_offer(series_id, was) is some(next) {
    db.career_at(series_id, user.id) is some(now) and records(now, was, move, next)
  }

  careers.answer(user, edit db, edit tx, series_id, seen, move)

  // The search is too long unless it takes each kind of move by itself.
  prove if (old db).career_at(series_id, user.id) is some(was)
      and (old db).next_offer(series_id, was) is some(next) {
    db.career_at(series_id, user.id) is some(now) and records(now, was, move, next)
  } by {
    cases move
  }
}

// Whether `now` has this move as its answer to the offer that was on the table.
spec fn records(now: Career, was: Career, move: Move, next: ScriptedOffer) -> Bool {
  turn = now.turns.get(was.turns.size)
  match move {
    :accept => turn?.outcome is some(:signed(contract)) and contract.license == next.offer.license
    :decline => turn?.outcome is some(:declined)
    :counter(scope) if next.needs.are_met_by(scope) =>
      turn?.outcome is some(:signed(contract)) and contract.license.scope == scope
    :counter(scope) => (turn?.turned_down else now.turned_down) == was.turned_down + [scope]
  }
}
