// Why subtracting each exclusive license's rights is the same as counting those that are left.
part of ledger

spec fn adds_up(turns: [Turn], picture_id: Str) -> Bool {
  count_held(turns, picture_id) + turns.sum(turn => rights_given_up(turn, picture_id))
    == rights_per_picture
}

proof fn held_and_given_up_add_up(career: Career, picture_id: Str, settled: Size) {
  require career.is_sound() and settled <= career.turns.size
  claim adds_up(career.turns[..settled], picture_id)

  if settled == 0 {
    rights.each_right_is_listed()
  } else {
    held_and_given_up_add_up(career, picture_id, settled - 1)
    one_more_turn(
      career.turns[..settled - 1],
      career.turns[settled - 1],
      career.turns[..settled],
      picture_id,
    )
  }
}

proof fn one_more_turn(earlier: [Turn], last: Turn, turns: [Turn], picture_id: Str) {
  require turns == earlier + [last]
  require if last.outcome is :signed(contract) {
    every turn in earlier { not turn.clashes_with(contract.license) }
  }

  claim count_held(earlier, picture_id)
    == count_held(turns, picture_id) + rights_given_up(last, picture_id)

  prove every right in all_rights() {
    every turn in earlier {
      if gives_up(turn, picture_id, right) { not gives_up(last, picture_id, right) }
    }
  } by {
    giving_up_twice_clashes(turn, last, picture_id, right)
  }

  count_in_two_parts(
    all_rights(),
    right => every turn in earlier { not gives_up(turn, picture_id, right) },
    right => every turn in turns { not gives_up(turn, picture_id, right) },
    right => gives_up(last, picture_id, right),
  )
}

proof fn giving_up_twice_clashes(first: Turn, second: Turn, picture_id: Str, right: Right) {
  claim if gives_up(first, picture_id, right) and gives_up(second, picture_id, right) {
    second.outcome is :signed(contract) and first.clashes_with(contract.license)
  }
}

proof fn count_in_two_parts(
  items: [Right],
  whole: fn(Right) -> Bool,
  first: fn(Right) -> Bool,
  second: fn(Right) -> Bool,
) {
  require every item in items { Int(whole(item)) == Int(first(item)) + Int(second(item)) }
  claim items.count(whole) == items.count(first) + items.count(second)
}
