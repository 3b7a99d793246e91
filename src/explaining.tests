import ./samples { listed, listed_with }

const entries = """
  warning,pnuts,peanuts,
  warning,WHEY,cow's milk,
  warning,whey powder,dried milk,
  warning,milk,dairy,
  warning,veg. oil,soy,
  warning,E 20. 5,sulfite,
  """

test "each entry that matches adds one sentence, in order of its first match" {
  (warning, added) = each(
    ("Whey, pnuts, whey", ". whey means cows milk. pnuts means peanuts"),
    ("Whey powder", ". whey powder means dried milk"),
    ("Veg. oil, E 20. 5", ". veg oil means soy. E 20, 5 means sulfite"),
    ("Wheyless", ""),
  )
  row = "1,,Whey,,\"{warning}\""
  spoken = listed_with(entries, row)[0].wording
  expect spoken.explanations == wording.terms(added, :warning)
  expect spoken.warning == listed(row)[0].wording.warning
}
