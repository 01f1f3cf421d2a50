// What a career adds up to: the rights that are left, and the offers that were signed away.
part proofs/ledger

import ./career { Blocker, blockers, Career, Turn }
import ./offers { Offer }
import ./pictures { Picture }
import ./rights { all_rights, Right, rights_per_picture }
import ./story { Story }

// ## Rights

spec fn gives_up(turn: Turn, picture_id: Str, right: Right) -> Bool {
  turn.outcome is :signed(contract)
    and contract.license.is_exclusive
    and contract.license.picture_id == picture_id
    and contract.license.scope.covers(right)
}

// A trainee still holds a right unless they've licensed it exclusively.
spec fn count_held(turns: [Turn], picture_id: Str) -> Int {
  all_rights().count(right => every turn in turns { not gives_up(turn, picture_id, right) })
}

// Exclusive licenses never overlap each other, so no right is taken off twice.
pub fn rights_held(career: Career, picture_id: Str) -> Int {
  claim if career.is_sound() {
    result == count_held(career.turns, picture_id) and 0 <= result <= rights_per_picture
  }

  prove if career.is_sound() { adds_up(career.turns, picture_id) } by {
    held_and_given_up_add_up(career, picture_id, career.turns.size)
  }

  rights_per_picture - career.turns.sum(turn => rights_given_up(turn, picture_id))
}

fn rights_given_up(turn: Turn, picture_id: Str) -> Int {
  :signed(contract) = turn.outcome else return 0
  license = contract.license
  if not license.is_exclusive or license.picture_id != picture_id { return 0 }
  license.scope.right_count()
}

// This rounds down, so that 100 means that nothing has gone.
pub fn percent_held(career: Career, pictures: [Picture]) -> Int {
  spec total = pictures.size * rights_per_picture
  spec held = pictures.sum(picture => count_held(career.turns, picture.id))
  claim if career.is_sound() and total > 0 { result * total <= 100 * held < (result + 1) * total }
  claim if career.is_sound() { 0 <= result <= 100 and (result == 100) == (held == total) }

  if pictures.is_empty() { return 100 }
  100 * pictures.sum(picture => rights_held(career, picture.id))
    / (pictures.size * rights_per_picture)
}

// ## Blocked offers

// Whether the contract that was signed in one turn overlaps a later turn's offer.
spec fn is_in_the_way(story: Story, earlier: Int, later: Int) -> Bool {
  earlier < later
    and story.career.turns.get(earlier) is some(turn)
    and story.offers.get(later) is some(offer)
    and turn.clashes_with(offer.license)
}

// An offer counts as blocked if it overlapped an earlier contract and wasn't signed.
spec fn is_blocked(story: Story, turn: Int) -> Bool {
  story.career.turns.get(turn)?.outcome is some(:declined | :walked_away)
    and any earlier in 0..turn { is_in_the_way(story, earlier, turn) }
}

spec fn fee_blocked(story: Story, turn: Int) -> Int {
  if is_blocked(story, turn) { story.offers.get(turn)?.fee else 0 } else { 0 }
}

spec fn cost_of(story: Story, turn: Int) -> Int {
  range_list(0, story.career.turns.size).sum(later => {
    if is_in_the_way(story, turn, later) { fee_blocked(story, later) } else { 0 }
  })
}

// The earlier contracts that kept an offer from being signed as it was written.
pub fn blockers_of(story: Story, turn: Size) -> List<Blocker> {
  claim every earlier in 0..turn {
    is_in_the_way(story, earlier, turn) == any blocker in result { blocker.turn == earlier }
  }

  claim every blocker in result {
    is_in_the_way(story, blocker.turn, turn)
      and story.career.turns[blocker.turn].outcome is :signed(contract)
      and contract.license.overlap(story.offers[turn].license) == blocker.overlap
  }

  blockers(story.career.turns[..turn], story.offers[turn].license)
}

pub table Verdict | label: Str {
  accepted        | "Signed in full"
  countered       | "Signed on a counter"
  declined        | "Declined"
  walked_away     | "Client walked away"
  blocked         | "Blocked"
}

pub fn verdict(story: Story, turn: Size) -> Verdict {
  claim (result is :blocked) == is_blocked(story, turn)
  claim result is :blocked or match story.career.turns[turn].outcome {
    :signed(contract) => result
      == if contract.license == story.offers[turn].license { :accepted } else { :countered }
    :declined => result is :declined
    :walked_away => result is :walked_away
  }

  match story.career.turns[turn].outcome {
    :signed(contract) => if contract.license == story.offers[turn].license {
      :accepted
    } else {
      :countered
    }
    _ if not blockers_of(story, turn).is_empty() => :blocked
    :declined => :declined
    :walked_away => :walked_away
  }
}

pub fn settled_turns(story: Story) -> List<Size> {
  claim result == range_list(0, story.career.turns.size)

  List.filled_by(story.career.turns.size, turn => turn)
}

pub fn verdicts(story: Story) -> List<Verdict> {
  settled_turns(story).map(turn => verdict(story, turn))
}

// The turns whose offers were blocked, and which no counter saved.
pub fn blocked_turns(story: Story) -> List<Size> {
  claim result == range_list(0, story.career.turns.size).filter(turn => is_blocked(story, turn))

  settled_turns(story).filter(turn => verdict(story, turn) is :blocked)
}

// The blocked offers that this turn's contract was in the way of.
pub fn lost_to(story: Story, turn: Size) -> List<Offer> {
  turns_lost_to(story, turn).map(later => story.offers[later])
}

fn turns_lost_to(story: Story, turn: Size) -> List<Size> {
  claim result == range_list(0, story.career.turns.size)
    .filter(later => is_blocked(story, later) and is_in_the_way(story, turn, later))

  settled_turns(story).filter(later => is_lost_to(story, later, turn))
}

fn is_lost_to(story: Story, later: Size, turn: Size) -> Bool {
  claim result == (is_blocked(story, later) and is_in_the_way(story, turn, later))

  verdict(story, later) is :blocked
    and blockers_of(story, later).any(blocker => blocker.turn == turn)
}

pub fn blocked_fees(story: Story) -> Int {
  claim result == range_list(0, story.career.turns.size).sum(turn => fee_blocked(story, turn))

  blocked_turns(story).sum(turn => story.offers[turn].fee)
}

pub fn fees_lost_to(story: Story, turn: Size) -> Int {
  claim result == cost_of(story, turn)

  turns_lost_to(story, turn).sum(later => story.offers[later].fee)
}

// The turn whose contract blocked the most in fees, or none if nothing was blocked.
pub fn costliest_turn(story: Story) -> Size? {
  claim if result is some(costliest) { cost_of(story, costliest) > 0 }
  claim every other in 0..story.career.turns.size {
    cost_of(story, other) <= if result is some(costliest) { cost_of(story, costliest) } else { 0 }
  }

  turn = try settled_turns(story).max_by(it => fees_lost_to(story, it))
  if fees_lost_to(story, turn) > 0 { turn } else { none }
}
