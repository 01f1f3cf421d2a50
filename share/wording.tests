expect dollars(12_500) == "$12,500"
expect scope(rights.scope([:asia], [:books], 4, 4)) == "books in Asia, year 4"
expect scope(rights.scope(Region.all, Use.all, 1, 10)) == "every use in every region, years 1–10"

test "regions and uses are named once each, in their usual order" {
  terms = rights.scope([:asia, :europe, :africa, :asia], [:digital, :books], 2, 3)
  expect scope(terms) == "books and digital in Europe, Africa and Asia, years 2–3"
}
