pub fn scope(take regions: Regions, take uses: Uses, first: Year, last: Year) -> Scope {
  Scope { regions, uses, period: Period { first, last } }
}

pub fn exclusive(take covered: Scope, picture_id: Str = "fox") -> License {
  License { picture_id, scope: covered, is_exclusive: true }
}

pub fn non_exclusive(take covered: Scope, picture_id: Str = "fox") -> License {
  License { picture_id, scope: covered, is_exclusive: false }
}

test "an overlap has just the regions, uses and years that are in both" {
  earlier = exclusive(scope([:europe, :asia], [:books, :digital], 1, 5))
  later = non_exclusive(scope([:africa, :asia], [:books, :packaging], 4, 9))
  expect earlier.overlap(later) == scope([:asia], [:books], 4, 5)
  expect later.overlap(earlier) == scope([:asia], [:books], 4, 5)
}

test "a license's last year is still its own" {
  earlier = exclusive(scope([:asia], [:books], 1, 5))
  expect earlier.overlap(exclusive(scope([:asia], [:books], 5, 6)))
    == scope([:asia], [:books], 5, 5)
}

test "licenses that differ in picture, region, use or year don't overlap" {
  other = each(
    exclusive(scope([:asia], [:books], 1, 5), picture_id: "whale"),
    exclusive(scope([:europe], [:books], 1, 5)),
    exclusive(scope([:asia], [:digital], 1, 5)),
    exclusive(scope([:asia], [:books], 6, 10)),
  )
  expect exclusive(scope([:asia], [:books], 1, 5)).overlap(other) is none
}

test "licenses that aren't exclusive may share everything" {
  license = non_exclusive(scope([:asia], [:books], 1, 5))
  expect license.overlap(license) is none
}

test "a region or a use that's listed twice counts once" {
  expect scope([:asia, :europe, :asia], [:books, :books], 3, 5).right_count() == 6
}
