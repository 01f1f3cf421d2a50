import ./rights { exclusive, scope }

pub fn offer_of(
  take license: License,
  fee: Fee = 1_000,
  patience: Patience = 2,
  client: ClientName = "Acme",
) -> Offer {
  Offer { client, pitch: "", license, fee, patience }
}

test "a counter pays half of the fee, and the rest by its share of the rights, rounded down" {
  offer = offer_of(exclusive(scope([:europe, :asia], [:books], 1, 3)))
  expect offer.fee_for(scope([:asia, :europe], [:books], 1, 3)) == 1_000
  expect offer.fee_for(scope([:asia], [:books], 1, 3)) == 750
  expect offer.fee_for(scope([:asia], [:books], 2, 3)) == 666
  expect offer.fee_for(scope([:asia, :asia], [:books, :books], 2, 3)) == 666
}

test "a counter has to leave something out, and can't add anything" {
  offer = offer_of(exclusive(scope([:europe, :asia], [:books], 2, 4)))
  expect offer.is_narrowed_by(scope([:europe, :asia], [:books], 3, 4))
  expect not offer.is_narrowed_by(
    each(
      scope([:asia, :europe], [:books], 2, 4),
      scope([:africa], [:books], 2, 4),
      scope([:asia], [:digital], 2, 4),
      scope([:asia], [:books], 1, 2),
      scope([:asia], [:books], 4, 5),
    )
  )
}

test "terms have to meet every one of a client's needs" {
  needs = Needs { regions: [:europe, :asia], uses: [:books], min_years: 3, latest_start: 2 }
  expect needs.are_met_by(scope([:europe, :asia], [:books], 2, 4))
  expect not needs.are_met_by(
    each(
      scope([:europe, :africa], [:books], 2, 4),
      scope([:europe, :asia], [:digital], 2, 4),
      scope([:europe, :asia], [:books], 2, 3),
      scope([:europe, :asia], [:books], 3, 9),
    )
  )
}
