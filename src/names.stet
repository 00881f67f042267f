// Finds names in a text's words.
import unicode
import ./words

// One way to write a name, as the keys of its words.
pub type Phrase = List<Text> where it.size > 0

// A name is also recognized with its words run together, as in acmecorp.com. Initials aren't, or
// "I.T." would be found in every "it".
pub fn phrases(name: Str) -> List<Phrase> {
  claim words.keys(name).is_empty() or (result.size > 0 and result[0] == words.keys(name))

  spaced = Phrase.of(words.keys(name)) else return []
  if spaced.size == 1 or spaced.all(word => word.char_count() == 1) { return [spaced] }

  // Digits are a word of their own even then, as in acmebank24.com.
  runs = spaced.chunks_by(word => word.chars.all(c => unicode.is_digit(c)))
  if runs.size == spaced.size { [spaced] } else { [spaced, runs.map(run => run.join(""))] }
}

// Many names begin with the same word, such as "The" or "Bank". So a search tries each size that a
// phrase with that first word has, and not each phrase.
pub type Finder {
  pub readonly phrases: List<Phrase> = [],
  sizes: Map<Text, List<Size>> = Map(),
  indexes: Map<List<Text>, List<Size>> = Map(),
}
  claim every index, phrase in @phrases {
    @sizes.get(phrase[0]) is some(sizes)
      and sizes.has(phrase.size)
      and @indexes.get(phrase) is some(listed)
      and listed.has(index)
  }
  claim every phrase, listed in @indexes {
    listed.size > 0
      and every index in listed { index < @phrases.size and @phrases[index] == phrase }
  }

pub fn Finder.new() -> Finder { Finder {} }

pub fn Finder.add(edit self, take phrase: Phrase) {
  claim @phrases == old @phrases + [phrase]

  @sizes.get_or_insert(phrase[0], []).push_unique(phrase.size)
  @indexes.get_or_insert(phrase, []).push(@phrases.size)
  @phrases.push(phrase)
}

// The finder's phrase number `index` is the words from `start` up to `end`.
pub data Mention { index: Size, start: Size, end: Size }

pub spec fn Finder.occurs(self, text: [Text], mention: Mention) -> Bool {
  mention.start < mention.end <= text.size
    and mention.index < @phrases.size
    and text[mention.start..mention.end] == @phrases[mention.index]
}

// Returns every phrase that begins at `start`, with the longest first.
pub fn Finder.mentions_at(self, text: [Text], start: Size) -> List<Mention> {
  require start < text.size
  claim every found in result { found.start == start and @occurs(text, found) }
  claim every mention: Mention {
    if mention.start == start and @occurs(text, mention) { result.has(mention) }
  }

  var found = List<Mention>()
  sizes = @sizes.get(text[start]) else return []
  for at, size in sizes {
    invariant every mention: Mention {
      if mention.start == start
          and @occurs(text, mention)
          and sizes[..at].has(mention.end - start) {
        found.has(mention)
      }
    }

    if size > text.size - start { continue }
    listed = @indexes.get(text[start..start + size]) else continue
    found.append(listed.map(index => Mention { index, start, end: start + size }))
  }

  found.sort_by(mention => -mention.end)
  found
}
