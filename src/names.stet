// Finds names in a text's words.
import ./words

// One way to write a name, as the keys of its words.
pub type Phrase = List<Text> where it.size > 0

// A name is also recognized with its words run together, as in acmecorp.com. Initials aren't, or
// "I.T." would be found in every "it".
pub fn phrases(name: Str) -> List<Phrase> {
  spaced = Phrase.of(words.keys(name)) else return []
  if spaced.size == 1 or spaced.all(word => word.char_count() == 1) { return [spaced] }
  [spaced, [spaced.join("")]]
}

// Many names begin with the same word, such as "The" or "Bank". So a search tries each size that a
// phrase with that first word has, and not each phrase.
pub type Finder {
  pub readonly phrases: List<Phrase> = [],
  sizes: Map<Text, List<Size>> = Map(),
  indexes: Map<List<Text>, List<Size>> = Map(),
}
  claim every index, phrase in @phrases {
    @sizes.get(phrase[0]) is some(sizes)
      and sizes.has(phrase.size)
      and @indexes.get(phrase) is some(listed)
      and listed.has(index)
  }
  claim every phrase, listed in @indexes {
    listed.size > 0
      and every index in listed { index < @phrases.size and @phrases[index] == phrase }
  }

pub fn Finder.new() -> Finder { Finder {} }

pub fn Finder.add(edit self, take phrase: Phrase) {
  claim @phrases == old @phrases + [phrase]

  @sizes.get_or_insert(phrase[0], []).push_unique(phrase.size)
  @indexes.get_or_insert(phrase, []).push(@phrases.size)
  @phrases.push(phrase)
}

// The finder's phrase number `index` is the words from `start` up to `end`.
pub data Mention { index: Size, start: Size, end: Size }

pub spec fn is_at(text: [Text], phrase: [Text], start: Int) -> Bool {
  0 <= start and start + phrase.size <= text.size and text[start..start + phrase.size] == phrase
}

// Returns the longest of the phrases that begin at `start`. There are several only if they're
// equal.
fn Finder.longest_at(self, text: [Text], start: Size) -> (List<Size>, Size) {
  require start < text.size
  claim every index in result.0 {
    index < @phrases.size
      and is_at(text, @phrases[index], start)
      and @phrases[index].size == result.1
  }

  claim result.0.is_empty() == (result.1 == 0)
  claim every index, phrase in @phrases {
    if is_at(text, phrase, start) { phrase.size < result.1 or result.0.has(index) }
  }

  var longest = List<Size>(), size: Size = 0
  sizes = @sizes.get(text[start]) else return ([], 0)
  for at, tried in sizes {
    invariant if size == 0 {
      longest.is_empty()
    } else {
      start + size <= text.size and @indexes.get(text[start..start + size]) == longest
    }

    invariant every seen in sizes[..at] {
      if start + seen <= text.size and @indexes.has(text[start..start + seen]) { seen <= size }
    }

    if tried <= size or tried > text.size - start { continue }
    longest = @indexes.get(text[start..start + tried]) else continue
    size = tried
  }

  (longest, size)
}

// Returns each phrase that's in the text, in order, unless it's inside a longer one there.
pub fn Finder.mentions(self, text: [Text]) -> List<Mention> {
  // What's found is really there.
  claim every found in result {
    found.index < @phrases.size
      and is_at(text, @phrases[found.index], found.start)
      and found.end == found.start + @phrases[found.index].size
  }

  // Nothing is missed.
  claim every index, phrase in @phrases {
    every start in 0..text.size {
      if is_at(text, phrase, start) {
        any found in result { accounts_for(found, index, start, phrase.size) }
      }
    }
  }

  var found = List<Mention>(), reached = 0
  for start in 0..text.size {
    invariant reached == 0 or any last in found { last.start < start and last.end == reached }
    invariant every index, phrase in @phrases {
      every earlier in 0..start {
        if is_at(text, phrase, earlier) {
          any each in found { accounts_for(each, index, earlier, phrase.size) }
        }
      }
    }

    (longest, size) = @longest_at(text, start)
    if size == 0 or start + size <= reached { continue }
    reached = start + size
    found.append(longest.map(index => Mention { index, start, end: reached }))
  }

  found
}

pub spec fn accounts_for(found: Mention, index: Int, start: Int, size: Int) -> Bool {
  found.start <= start
    and start + size <= found.end
    and (found.index == index or found.end - found.start > size)
}

// Phrase `outer` is the phrase `inner` that's at `start`, or a longer one that's around it there.
pub spec fn is_or_holds(
  text: [Text],
  phrases: [Phrase],
  outer: Int,
  inner: Int,
  start: Int,
) -> Bool {
  outer == inner
    or phrases.get(outer) is some(long)
      and phrases.get(inner) is some(short)
      and long.size > short.size
      and any from in 0..=start {
        is_at(text, long, from) and start + short.size <= from + long.size
      }
}
