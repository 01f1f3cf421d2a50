// Lemmas about counting rights.
part of rights

proof fn rights_multiply(scope: Scope) {
  claim covered(scope, all_rights())
    == scope.region_count() * (scope.use_count() * scope.period.length())

  per_region = scope.use_count() * scope.period.length()
  prove every region: Region {
    covered(scope, rights_in(region)) == if scope.regions.has(region) { per_region } else { 0 }
  } by {
    count_in_region(scope, region)
  }

  count_by_groups(scope, Region.all, rights_in, region => scope.regions.has(region), per_region)
}

proof fn count_in_region(scope: Scope, region: Region) {
  claim covered(scope, rights_in(region))
    == if scope.regions.has(region) { scope.use_count() * scope.period.length() } else { 0 }

  per_use = if scope.regions.has(region) { scope.period.length() } else { 0 }
  count_by_groups(
    scope,
    Use.all,
    use => rights_for(region, use),
    use => scope.uses.has(use),
    per_use,
  )
}

proof fn count_by_groups<T: Exact>(
  scope: Scope,
  groups: [T],
  members: fn(T) -> [Right],
  is_chosen: fn(T) -> Bool,
  per_group: Int,
) {
  require every group in groups {
    covered(scope, members(group)) == if is_chosen(group) { per_group } else { 0 }
  }

  claim covered(scope, groups.flat_map(members)) == groups.count(is_chosen) * per_group
}

spec fn covered(scope: Scope, rights: [Right]) -> Int { rights.count(right => scope.covers(right)) }
