// Returns the owner of each name in `text`, and how it's written there.
fn seen_in(text: Str) -> List<Text> {
  var known = empty<Int>()
  known.add("Acme", 1)
  known.add("Acme Logistics", 2)
  known.add("Acme, Inc.", 3)
  known.add("Acme Co.", 4)
  known.add("Acme Inc Holdings", 5)
  known.sightings(Passage(text))
    .map(seen => "{known.entries[seen.mention.index].owner} {text[seen.start..seen.end]}")
}

expect seen_in("Für ACME und Acme-Logistics.") == ["1 ACME", "2 Acme-Logistics"]
expect seen_in("Acme, Inc. is here") == ["3 Acme, Inc"]

test "a longer name that's only there by chance hides nothing" {
  gap = each(". ", ", ", "\n", " / ", " — ", " - ", "--")
  expect seen_in("We advised Acme{gap}Logistics was hard.") == ["2 Acme{gap}Logistics", "1 Acme"]
}

test "a name's own punctuation only belongs where the name has it" {
  expect seen_in("We advised Acme. Co-founders agreed.") == ["4 Acme. Co", "1 Acme"]
}

test "a broken name doesn't hide one that reaches across a break" {
  expect seen_in("We advised Acme, Inc. Holdings rose.") == ["5 Acme, Inc. Holdings", "3 Acme, Inc"]
  expect seen_in("Acme\nInc. Holdings") == ["5 Acme\nInc. Holdings", "3 Acme\nInc", "1 Acme"]
}

test "an added apostrophe or full stop hides nothing" {
  longer = each("Acme Logistic's", "Acme L.Ogistics")
  expect seen_in(longer) == ["2 {longer}", "1 Acme"]
}

// ## Against a plain search
// Names and texts are drawn as words and gaps, so the search needn't read any prose.

type Noun = ash | elm

table Gap | text: Str | mark: Char? {
  space   | " "       | none
  spaces  | " \u{a0}" | none
  hyphen  | "-"       | '-'
  dash    | " - "     | '-'
  stop    | ". "      | '.'
  line    | "\n"      | '\n'
}

type Line = List<(Noun, Gap)>
type Length = Int where 1 <= it <= 4

fn written(line: [(Noun, Gap)]) -> Text {
  line.map(((noun, gap)) => "{noun.name}{gap.text}").join("")
}

// Returns each place where a name's words are, and whether punctuation has been added to it.
fn search(text: Line, wanted: [Line]) -> List<(Mention, Bool)> {
  var all = List<(Mention, Bool)>()
  for index, name in wanted {
    for start in 0..=text.size - name.size {
      there = text[start..start + name.size]
      if there.map(word => word.0) != name.map(word => word.0) { continue }

      is_broken = any at in 0..name.size - 1 {
        there[at].1 is not :space | :spaces | :hyphen and there[at].1.mark != name[at].1.mark
      }

      all.push((Mention { index, start, end: start + name.size }, is_broken))
    }
  }

  all.sorted_by(((found, is_broken)) => (found.start, -found.end, is_broken, found.index))
}

type Owner = Int where 0 <= it <= 2

test "a name is hidden by a longer one that's unbroken, and confirmed or its owner's, and by nothing else" (
  text: Line,
  cuts: List<(u8, Length, [Gap; 4], Owner)>,
  unconfirmed: Set<Owner>,
) {
  // The names take their words from the text, so that they often overlap there.
  var known = empty(unconfirmed), wanted = List<Line>(), name_of_entry = List<Size>()
  for (from, length, gaps, owner) in cuts {
    if text.is_empty() { break }
    nouns = text[from % text.size..].first_items(length)
    name = List.filled_by(nouns.size, at => (nouns[at].0, gaps[at]))
    known.add(written(name), owner)
    name_of_entry.grow_to(known.entries.size, wanted.size)
    wanted.push(name)
  }

  all = search(text, wanted)
  visible = all.filter(((inner, _)) => not all.any(((outer, is_broken)) => {
    owner = cuts[outer.index].3
    not is_broken
      and (not unconfirmed.has(owner) or owner == cuts[inner.index].3)
      and outer.start <= inner.start
      and inner.end <= outer.end
      and (outer.start, outer.end) != (inner.start, inner.end)
  }))

  found = known.sightings(Passage(written(text))).map(seen => {
    (Mention { ..seen.mention, index: name_of_entry[seen.mention.index] }, seen.is_broken)
  })

  expect found == visible
}
