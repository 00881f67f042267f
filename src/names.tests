import ./register

// Returns which of `names` are in `text`, in the text's order.
fn found_in(text: Str, names: [Str]) -> List<Text> {
  var known = register.empty<()>()
  for name in names { known.add(name, ()) }
  known.sightings(Passage(text)).map(seen => known.entries[seen.mention.index].spelling)
}

test "a name is found however it's spaced" {
  text = each("ACME\ncorp.", "Acme-Corp's", "jo@acmecorp.com", "**Acme** Corp")
  expect found_in(text, ["Acme Corp"]) == ["Acme Corp"]
}

test "a name with a number in it is found with its words run together" {
  expect found_in("acmebank24.com", ["Acme Bank 24"]) == ["Acme Bank 24"]
  expect found_in("jo@21stcenturyfoods.com", ["21st Century Foods"]) == ["21st Century Foods"]
  expect found_in("studio360.com", ["Studio 360"]) == ["Studio 360"]
}

test "only whole words count" {
  expect found_in("Shellfish in a nutshell", ["Shell"]).is_empty()
  expect found_in("It is a plan", ["I.T.", "ISA"]).is_empty()
}

test "other spellings and spacings need an alias" {
  (text, name) = each(
    ("W H Smith", "WH Smith"),
    ("W. H. Smith", "WH Smith"),
    ("w.h. smith", "WH Smith"),
    ("Wal-Mart", "Walmart"),
    ("O'Shea", "OShea"),
    ("JP Morgan", "J. P. Morgan"),
    ("JPMorgan Chase", "J.P. Morgan Chase"),
    ("in the US a firm", "U.S.A."),
  )
  expect found_in(text, [name]).is_empty()
}

test "marks are left out and added among digits, accents and invisible characters" {
  (text, name) = each(
    ("ab3", "A.B.3"),
    ("J.P. Morgan's Bank", "J.-P. Morgans Bank"),
    ("E\u{301}.D.F.", "EDF"),
    ("N.\u{200b}V. Mary\u{2060}’s", "NV Marys"),
    ("JP Morgan", "J.\u{200b}P. Morgan"),
    ("Acme \u{fe71} Bank", "Acme \u{fe71} Bank"),
  )
  expect found_in(text, [name]) == [name]
}

test "a name inside a longer one is read as the longer one" {
  names: List<Str> = ["Acme", "Acme Bank", "Bank of Elm"]
  expect found_in("Acme Bank, and Acme", names) == ["Acme Bank", "Acme"]
  expect found_in("Acme Bank of Elm", names) == ["Acme Bank", "Bank of Elm"]
}

expect phrases("?!").is_empty()

type Letter = a | b

test "the finder agrees with a search of every position" (
  text: List<Letter>,
  wanted: List<(Letter, Letter?, Letter?)>,
) {
  keys: List<Text> = text.map(letter => "{letter.name}")
  var finder = Finder(), all = List<Mention>()
  for index, (first, second, third) in wanted {
    phrase: List<Text> =
      [some(first), second, third].filter_map(letter => letter?.name).map(name => "{name}")
    finder.add(phrases(phrase.join(" "))[0])
    for start in 0..keys.size {
      if keys[start..].first_items(phrase.size) == phrase {
        all.push(Mention { index, start, end: start + phrase.size })
      }
    }
  }

  written = keys.join(" ")
  passage = Passage(written)
  found = List.filled_by(keys.size, start => finder.mentions_at(passage, start)).join([])
  expect found == all.sorted_by(each => (each.start, -each.end, each.index))
}
