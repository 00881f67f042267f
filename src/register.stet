// A list of names and whose they are, which can be looked for in a text.
import ./names { Finder, Mention }
import ./words { Passage, Word }

// `marks` is the name's own punctuation, each with the position of the word after it.
pub data Entry<T> { owner: T, spelling: Text, marks: List<(Char, Int)> }

// An entry has the same index as its phrase.
pub type Register<T> { pub readonly finder: Finder, pub readonly entries: List<Entry<T>> }
  claim @entries.size == @finder.phrases.size

pub fn empty<T>() -> Register<T> { Register { finder: Finder(), entries: [] } }

pub fn Register.add<T: Copy + Owned>(edit self, name: Str, owner: T) {
  marks = marks_in(name)
  for phrase in names.phrases(name) { @add_phrase(phrase, Entry { owner, spelling: name, marks }) }
}

fn marks_in(name: Str) -> List<(Char, Int)> {
  var marks = List<(Char, Int)>()
  for at, gap in Passage(name).gaps {
    for c in gap.chars {
      if not is_space(c) { marks.push((c, at)) }
    }
  }

  marks
}

fn is_space(c: Char) -> Bool { c is ' ' | '\u{a0}' }

fn Register.add_phrase<T>(edit self, take phrase: names.Phrase, take entry: Entry<T>) {
  @finder.add(phrase)
  @entries.push(entry)
}

// `start` and `end` are byte offsets. A name is broken if the text has punctuation in it where the
// registered name doesn't, so that it may only be there by chance.
pub data Sighting { mention: Mention, start: Size, end: Size, is_broken: Bool }

// Returns the names in `text`, in order. A broken one doesn't hide those inside it, so "We advised
// Acme. Logistics was hard." has both Acme Logistics and Acme.
pub fn Register.sightings<T>(self, text: Str) -> List<Sighting> {
  claim every mention in @finder.mentions(words.keys(text)) {
    any seen in result { seen.mention == mention }
  }

  passage = Passage(text)
  (split, keys) = (passage.words[..], passage.keys[..])
  var found = List<Sighting>()
  mentions = @finder.mentions(keys)
  for at, mention in mentions {
    invariant every earlier in mentions[..at] {
      any seen in found { seen.mention == earlier }
    }

    breaks = breaks_in(passage, mention, @entries[mention.index].marks)
    found.push(sighting(split, mention, is_broken: not breaks.is_empty()))
    if not breaks.is_empty() {
      found.append(@between([mention.start] + breaks + [mention.end], split, keys))
    }
  }

  found
}

// Looks for names between each edge and the next.
fn Register.between<T>(self, edges: [Size], split: [Word], keys: [Text]) -> List<Sighting> {
  var found = List<Sighting>()
  for at in 1..edges.size {
    from = edges[at - 1]
    for inner in @finder.mentions(keys[from..edges[at]]) {
      mention = Mention { index: inner.index, start: from + inner.start, end: from + inner.end }
      found.push(sighting(split, mention, is_broken: false))
    }
  }

  found
}

fn sighting(split: [Word], mention: Mention, is_broken: Bool) -> Sighting {
  Sighting {
    mention,
    start: split[mention.start].start,
    end: split[mention.end - 1].end,
    is_broken,
  }
}

// Returns the positions of the mention's words that come after a break.
fn breaks_in(text: Passage, mention: Mention, marks: [(Char, Int)]) -> List<Size> {
  var breaks = List<Size>()
  for at in mention.start + 1..mention.end {
    gap = text.gaps[at]
    if gap != "-"
        and gap.chars.any(c => not is_space(c) and not marks.has((c, at - mention.start))) {
      breaks.push(at)
    }
  }

  breaks
}

// Returns just the first sighting of each entry.
pub fn Register.first_sightings<T>(self, text: Str) -> List<Sighting> {
  claim every mention in @finder.mentions(words.keys(text)) {
    any seen in result { seen.mention.index == mention.index }
  }

  var firsts = List<Sighting>(), indexes = Set<Size>()
  all = @sightings(text)
  for at, seen in all {
    invariant every index in indexes {
      any first in firsts { first.mention.index == index }
    }

    invariant every earlier in all[..at] { indexes.has(earlier.mention.index) }

    if indexes.add(seen.mention.index) { firsts.push(seen) }
  }

  firsts
}
