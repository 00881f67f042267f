// Returns which of `names` are in `text`, in the text's order.
fn found_in(text: Str, names: [Str]) -> List<Text> {
  var finder = Finder(), owners = List<Text>()
  for name in names {
    for phrase in phrases(name) {
      finder.add(phrase)
      owners.push(name)
    }
  }

  finder.mentions(words.keys(text)).map(found => owners[found.index])
}

test "a name is found however it's spaced" {
  text = each("ACME\ncorp.", "Acme-Corp's", "jo@acmecorp.com", "**Acme** Corp")
  expect found_in(text, ["Acme Corp"]) == ["Acme Corp"]
}

test "only whole words count" {
  expect found_in("Shellfish in a nutshell", ["Shell"]).is_empty()
  expect found_in("It is a plan", ["I.T.", "ISA"]).is_empty()
}

test "a name inside a longer one is read as the longer one" {
  names: List<Str> = ["Acme", "Acme Bank", "Bank of Elm"]
  expect found_in("Acme Bank, and Acme", names) == ["Acme Bank", "Acme"]
  expect found_in("Acme Bank of Elm", names) == ["Acme Bank", "Bank of Elm"]
}

expect phrases("?!").is_empty()

type Letter = a | b

test "the finder agrees with a search of every position" (
  text: List<Letter>,
  wanted: List<(Letter, Letter?, Letter?)>,
) {
  keys: List<Text> = text.map(letter => "{letter.name}")
  var finder = Finder(), all = List<Mention>()
  for index, (first, second, third) in wanted {
    phrase: List<Text> =
      [some(first), second, third].filter_map(letter => letter?.name).map(name => "{name}")
    finder.add(phrase)
    for start in 0..keys.size {
      if keys[start..].first_items(phrase.size) == phrase {
        all.push(Mention { index, start, end: start + phrase.size })
      }
    }
  }

  outermost = all.filter(inner => not all.any(outer => {
    outer.start <= inner.start
      and inner.end <= outer.end
      and outer.end - outer.start > inner.end - inner.start
  }))

  expect finder.mentions(keys) == outermost.sorted_by(found => (found.start, found.index))
}
