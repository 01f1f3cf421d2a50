// Whether a step in a career is one that its client would have agreed to. The store's rules ask
// this, so it doesn't call `Career.after`, whose mistakes it's there to catch.
import ../share/career { Career, Move }
import ../share/offers { Contract, ScriptedOffer }
import ../share/rights { Scope }

// `now` is a career that goes on from `was`, and `scripted` is the offer that was on the table.
pub fn is_fair_step(was: Career, now: Career, scripted: ScriptedOffer) -> Bool {
  turn = now.turns.get(was.turns.size)
    else return adds_a_miss(was.turned_down, now.turned_down, scripted)
      and now.turned_down.size < scripted.offer.patience

  // The next client hasn't heard a counter yet.
  if not now.turned_down.is_empty() { return false }
  match turn.outcome {
    :signed(contract) => turn.turned_down == was.turned_down and is_agreed(contract, scripted)
    :declined => turn.turned_down == was.turned_down
    :walked_away => adds_a_miss(was.turned_down, turn.turned_down, scripted)
      and turn.turned_down.size >= scripted.offer.patience
  }
}

pub proof fn every_move_is_fair(was: Career, move: Move, scripted: ScriptedOffer) {
  claim if was.after(move, scripted.offer, scripted.needs) returns now {
    is_fair_step(was, now, scripted)
  }
}

fn is_agreed(contract: Contract, scripted: ScriptedOffer) -> Bool {
  (asked, granted) = (scripted.offer.license, contract.license)
  granted.picture_id == asked.picture_id
    and granted.is_exclusive == asked.is_exclusive
    and granted.scope.is_within(asked.scope)
    and scripted.needs.are_met_by(granted.scope)
    and contract.fee == scripted.offer.fee_for(granted.scope)
    and 1 <= contract.fee <= scripted.offer.fee
}

fn adds_a_miss(earlier: [Scope], misses: [Scope], scripted: ScriptedOffer) -> Bool {
  counter = misses.last() else return false
  misses.size == earlier.size + 1
    and scripted.offer.is_narrowed_by(counter)
    and not scripted.needs.are_met_by(counter)
}
