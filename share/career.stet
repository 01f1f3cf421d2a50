// The game: one trainee's way through a series, and what each move does to it.
import ./offers { Contract, Needs, Offer }
import ./rights { clash, License, Region, Scope, Use, Year }

pub type Move = accept | decline | counter(Scope)
pub type Outcome = signed(Contract) | declined | walked_away

// How one offer was settled, with the counters that its client turned down on the way.
pub data Turn { turned_down: List<Scope>, outcome: Outcome }

pub fn Turn.contract(self) -> Contract? {
  if @outcome is :signed(contract) { contract } else { none }
}

// There's a turn for each offer that has been settled, in order. `turned_down` has the counters so
// far to the offer that's on the table.
pub data Career { turns: List<Turn> = [], turned_down: List<Scope> = [] }

// How far a career has got. Every move changes this, so it shows whether a screen is out of date.
pub data Place { settled: Int, counters: Int }

pub fn Career.place(self) -> Place { Place { settled: @turns.size, counters: @turned_down.size } }

// An earlier contract that stands in a license's way, by its turn, and the rights that they share.
pub data Blocker { key turn: Size, overlap: Scope }

pub type Refusal = blocked(List<Blocker>) | not_narrower

pub spec fn Turn.clashes_with(self, license: License) -> Bool {
  @outcome is :signed(contract) and clash(contract.license, license)
}

// The contracts in these turns that keep `license` from being signed.
pub fn blockers(turns: [Turn], license: License) -> List<Blocker> {
  claim result.is_empty() == (every turn in turns { not turn.clashes_with(license) })
  claim every i in 0..turns.size {
    not turns[i].clashes_with(license) or any blocker in result { blocker.turn == i }
  }

  claim every blocker in result {
    blocker.turn < turns.size
      and turns[blocker.turn].outcome is :signed(contract)
      and contract.license.overlap(license) == blocker.overlap
  }

  claim every i in 1..result.size { result[i - 1].turn < result[i].turn }

  var found = List<Blocker>()
  for i, turn in turns {
    if turn.outcome is :signed(contract) and contract.license.overlap(license) is some(overlap) {
      found.push(Blocker { turn: i, overlap })
    }
  }

  found
}

// Whether no exclusive license in this career overlaps another.
pub fn Career.is_sound(self) -> Bool {
  claim result == every i in 0..@turns.size {
    every j in 0..i {
      not (@turns[i].outcome is :signed(contract) and @turns[j].clashes_with(contract.license))
    }
  }

  for i, turn in @turns {
    if turn.outcome is :signed(contract)
        and not blockers(@turns[..i], contract.license).is_empty() {
      return false
    }
  }

  true
}

// The harm that soundness rules out: a client pays to have a right alone, and someone else has it
// too.
pub proof fn exclusive_means_alone(
  career: Career,
  i: Size,
  j: Size,
  picture_id: Str,
  region: Region,
  use: Use,
  year: Year,
) {
  require career.is_sound() and i < career.turns.size and j < career.turns.size and i != j
  claim if career.turns[i].outcome is :signed(theirs)
      and career.turns[j].outcome is :signed(other)
      and theirs.license.is_exclusive
      and theirs.license.grants(picture_id, region, use, year) {
    not other.license.grants(picture_id, region, use, year)
  }
}

// The counters that a turn's client has turned down, whether or not their offer has been settled.
pub fn Career.misses_in(self, turn: Size) -> [Scope] {
  require turn <= @turns.size

  if turn < @turns.size { @turns[turn].turned_down } else { @turned_down }
}

// Whether this has every answer that `earlier` had, unchanged. That includes the counters to the
// offer that was on the table.
pub fn Career.continues(self, earlier: Career) -> Bool {
  claim if result {
    every i in 0..earlier.turns.size { @turns.get(i) == earlier.turns[i] }
  }

  claim if result {
    every i, counter in earlier.turned_down {
      (@turns.get(earlier.turns.size)?.turned_down else @turned_down).get(i) == counter
    }
  }

  @turns.starts_with(earlier.turns)
    and @misses_in(earlier.turns.size).starts_with(earlier.turned_down)
}

pub fn Career.income(self) -> Int {
  claim result
    == @turns.sum(turn => if turn.outcome is :signed(contract) { contract.fee } else { 0 })

  @turns.sum(turn => turn.contract()?.fee else 0)
}

// Returns the career as it is after this answer to the offer that's on the table.
pub fn Career.after(self, move: Move, offer: Offer, needs: Needs) -> Career fails Refusal {
  spec terms = if move is :counter(scope) { scope } else { offer.license.scope }
  spec license = License { ..offer.license, scope: terms }
  spec is_free = every turn in @turns { not turn.clashes_with(license) }

  // The rules would hold if every move were refused, so this says exactly which are allowed.
  claim succeeds == match move {
    :accept => is_free
    :decline => true
    :counter(_) => is_free and offer.is_narrowed_by(terms)
  }

  claim (fails :not_narrower) == (move is :counter(_) and not offer.is_narrowed_by(terms))
  claim if fails :blocked(found) { found == blockers(@turns, license) }

  // A deal is signed just when both sides have agreed to it, and on the terms that they agreed.
  claim if succeeds {
    (result.turns.get(@turns.size)?.outcome is some(:signed(_)))
      == (move is :accept or (move is :counter(_) and needs.are_met_by(terms)))
  }

  claim if succeeds and result.turns.get(@turns.size)?.outcome is some(:signed(contract)) {
    contract.license == license
      and offer.pays(terms, contract.fee)
      and offer.fee / 2 <= contract.fee <= offer.fee
      and (move is not :accept or contract.fee == offer.fee)
  }

  // Whatever the rule for a fee is, nobody signs rights away for nothing, or pays more than they
  // offered.
  claim if succeeds and result.turns.get(@turns.size)?.outcome is some(:signed(contract)) {
    1 <= contract.fee <= offer.fee
  }

  // A counter that misses is counted, and the offer stays on the table just until its client has
  // heard their last. Any other answer settles it.
  spec is_missed = move is :counter(_) and not needs.are_met_by(terms)
  spec heard = if is_missed { @turned_down + [terms] } else { @turned_down }
  claim if succeeds and is_missed and heard.size < offer.patience {
    result.turns == @turns and result.turned_down == heard
  } else if succeeds {
    result.turns.get(@turns.size) is some(turn)
      and turn.turned_down == heard
      and (turn.outcome is :declined) == (move is :decline)
      and (turn.outcome is :walked_away) == is_missed
      and result.turned_down.is_empty()
  }

  // Nobody skips an offer, loses a deal that they've signed, or sells one right to two clients when
  // either has it exclusively.
  claim if succeeds {
    result.turns.size <= @turns.size + 1 and result.continues(self)
  }

  claim if succeeds and @is_sound() { result.is_sound() }
  claim if succeeds { result.place() != @place() }

  match move {
    :accept => {
      @check_free(offer.license)
      @settled(:signed(Contract { license: offer.license, fee: offer.fee }))
    }
    :decline => @settled(:declined)
    :counter(scope) => @countered(scope, offer, needs)
  }
}

// The needs are looked at last, so that a refusal says nothing about them.
fn Career.countered(self, scope: Scope, offer: Offer, needs: Needs) -> Career {
  if not offer.is_narrowed_by(scope) { fail Refusal.not_narrower }
  contract = offer.contract_for(scope)
  @check_free(contract.license)
  if needs.are_met_by(scope) { return @settled(:signed(contract)) }

  rebuffed = Career { ..self, turned_down: @turned_down + [scope] }
  if rebuffed.turned_down.size < offer.patience { rebuffed } else { rebuffed.settled(:walked_away) }
}

fn Career.check_free(self, license: License) {
  found = blockers(@turns, license)
  if not found.is_empty() { fail Refusal.blocked(found) }
}

fn Career.settled(self, take outcome: Outcome) -> Career {
  Career { turns: @turns + [Turn { turned_down: @turned_down, outcome }] }
}
