// Returns the owner of each name in `text`, and how it's written there.
fn seen_in(text: Str) -> List<Text> {
  var known = empty<Int>()
  known.add("Acme", 1)
  known.add("Acme Logistics", 2)
  known.add("Acme, Inc.", 3)
  known.add("Acme Co.", 4)
  known.sightings(text)
    .map(seen => "{known.entries[seen.mention.index].owner} {text[seen.start..seen.end]}")
}

expect seen_in("Für ACME und Acme-Logistics.") == ["1 ACME", "2 Acme-Logistics"]
expect seen_in("Acme, Inc. is here") == ["3 Acme, Inc"]

test "a longer name that's only there by chance hides nothing" {
  gap = each(". ", ", ", "\n", " / ", " — ", " - ", "--")
  expect seen_in("We advised Acme{gap}Logistics was hard.") == ["2 Acme{gap}Logistics", "1 Acme"]
}

test "a name's own punctuation only belongs where the name has it" {
  expect seen_in("We advised Acme. Co-founders agreed.") == ["4 Acme. Co", "1 Acme"]
}
