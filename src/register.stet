// A list of names and whose they are, which can be looked for in a text.
import unicode
import ./fields { Name }
import ./names { Finder, Mention }
import ./punctuation
import ./words { Passage }

// `marks` is the name's own punctuation, made plain, each with its offset in the name's letters.
pub data Entry<T> { owner: T, spelling: Text, marks: List<(Char, Int)> }

// An entry has the same index as its phrase. The names of an `unconfirmed` owner only hide its own.
pub type Register<T: Key> {
  pub readonly finder: Finder,
  pub readonly entries: List<Entry<T>>,
  pub readonly unconfirmed: Set<T>,
}
  claim @entries.size == @finder.phrases.size

pub fn empty<T: Key>(take unconfirmed: Set<T> = Set()) -> Register<T> {
  Register { finder: Finder(), entries: [], unconfirmed }
}

pub fn Register.add<T: Copy + Owned>(edit self, name: Str, owner: T) {
  claim @finder.phrases == old @finder.phrases + names.phrases(name)
  claim every index, entry in @entries {
    if index < old @entries.size {
      identical(entry, (old @entries)[index])
    } else {
      identical(entry.owner, owner) and entry.spelling == name
    }
  }

  for phrase in names.phrases(name) {
    marks = marks_in(name, phrase)
    @add_phrase(phrase, Entry { owner, spelling: name, marks })
  }
}

pub fn Register.add_all<T: Copy + Owned>(edit self, spellings: [Name], owner: T) {
  claim @has_gained(old self, spellings, owner)

  for at, name in spellings {
    // The names so far have been added. The prover only finds this by a long search.
    invariant @has_gained(old self, spellings[..at], owner)

    @add(name, owner)
  }
}

// A name has no punctuation when its words are run together.
fn marks_in(name: Str, phrase: names.Phrase) -> List<(Char, Int)> {
  if name.bytes.all(byte => byte.is_letter() or byte.is_digit() or byte == ' ') { return [] }
  if phrase.is_run_together { return [] }

  written = Passage(name)
  var marks = List<(Char, Int)>()
  for at, gap in written.gaps {
    for c in gap.chars {
      if punctuation.is_mark(c) { marks.push((punctuation.plain(c), written.edges[at])) }
    }
  }

  marks
}

fn Register.add_phrase<T>(edit self, take phrase: names.Phrase, take entry: Entry<T>) {
  @finder.add(phrase)
  @entries.push(entry)
}

// `start` and `end` are byte offsets. A name is broken if the text has punctuation in it where the
// registered name doesn't, so that it may only be there by chance.
pub data Sighting { mention: Mention, start: Size, end: Size, is_broken: Bool }

// Returns the names in a text, in order. A broken one doesn't hide those inside it, so "We advised
// Acme. Logistics was hard." has both Acme Logistics and Acme. Nor does an unconfirmed one hide
// another owner's.
pub fn Register.sightings<T: Copy + Owned>(self, passage: Passage) -> List<Sighting> {
  claim every seen in result { @counts(passage, seen.mention) and @describes(passage, seen) }

  claim every at in 1..result.size { result[at - 1].mention.start <= result[at].mention.start }
  claim every mention: Mention {
    if @counts(passage, mention) {
      any seen in result { seen.mention == mention }
    }
  }

  var found = List<Sighting>(), furthest = Furthest<T>()
  for start in 0..passage.words.size {
    // This is why `visible_at` needn't look back at the earlier words.
    invariant @is_furthest(furthest, passage, start)
    invariant every seen in found {
      @counts(passage, seen.mention) and @describes(passage, seen) and seen.mention.start < start
    }

    invariant every earlier: Mention {
      if @counts(passage, earlier) and earlier.start < start {
        any seen in found { seen.mention == earlier }
      }
    }

    found.append(@visible_at(passage, start, edit furthest))
  }

  found
}

// For each scope, the first of the unbroken names so far that reach the furthest.
type Furthest<T> = Map<T?, Mention>

// Returns the one owner whose names a mention can hide, or none if it can hide anyone's.
fn Register.scope<T: Copy + Owned>(self, mention: Mention) -> T? {
  owner = @entries[mention.index].owner
  if @unconfirmed.has(owner) { some(owner) } else { none }
}

// Returns the names that begin at a word, and that no longer one hides.
fn Register.visible_at<T: Copy + Owned>(
  self,
  text: Passage,
  start: Size,
  edit furthest: Furthest<T>,
) -> List<Sighting> {
  require start < text.words.size
  proved require @is_furthest(furthest, text, start)
  claim @is_furthest(furthest, text, start + 1)
  claim every seen in result {
    seen.mention.start == start and @counts(text, seen.mention) and @describes(text, seen)
  }

  claim every mention: Mention {
    if mention.start == start and @counts(text, mention) {
      any seen in result { seen.mention == mention }
    }
  }

  here = @sightings_at(text, start)
  for at, seen in here {
    invariant @are_whole(furthest, text, start + 1)
    invariant every earlier: Mention {
      if @is_whole(text, earlier) and earlier.start < start { @is_reached(earlier, furthest) }
    }

    invariant every earlier in here[..at] {
      earlier.is_broken or @is_reached(earlier.mention, furthest)
    }

    if seen.is_broken { continue }
    scope = @scope(seen.mention)
    if seen.mention.end > (furthest.get(scope)?.end else 0) { furthest[scope] = seen.mention }
  }

  here.filter(seen => {
    not is_inside(seen.mention, furthest.get(none))
      and not is_inside(seen.mention, furthest.get(@scope(seen.mention)))
  })
}

fn is_inside(mention: Mention, other: Mention?) -> Bool {
  other is some(outer)
    and mention.end <= outer.end
    and (outer.start < mention.start or mention.end < outer.end)
}

// Returns every name that begins at a word, whether or not a longer one hides it.
pub fn Register.sightings_at<T>(self, text: Passage, start: Size) -> List<Sighting> {
  require start < text.words.size
  claim every seen in result { seen.mention.start == start and @describes(text, seen) }

  claim every mention: Mention {
    if mention.start == start and @finder.occurs(text, mention) {
      any seen in result { seen.mention == mention }
    }
  }

  var here = @finder.mentions_at(text, start).map(mention => Sighting {
    mention,
    start: text.words[mention.start].start,
    end: text.words[mention.end - 1].end,
    is_broken: @is_broken(text, mention),
  })

  // A swap goes by the first name on some words. Where several fit, as a name and its alias may,
  // that has to be the one that's nearest to what's written.
  here.sort_by(
    seen => (-seen.mention.end, seen.is_broken, @finder.is_regrouped(text, seen.mention))
  )

  here
}

fn Register.is_broken<T>(self, text: Passage, mention: Mention) -> Bool {
  claim if @finder.occurs(text, mention) { result == not @is_whole(text, mention) }

  marks = @entries[mention.index].marks
  for at in mention.start + 1..mention.end {
    gap = text.gaps[at]
    if not punctuation.is_hyphen(gap)
        and gap.chars.any(
          c => punctuation.is_mark(c)
            and not marks.has((punctuation.plain(c), text.edges[at] - text.edges[mention.start]))
        ) {
      return true
    }
  }

  false
}

// Returns just the first sighting of each entry.
pub fn Register.first_sightings<T: Copy + Owned>(self, text: Str) -> List<Sighting> {
  claim every seen in result { @is_named(text, seen.mention.index) }
  claim every index in 0..@entries.size {
    if @is_named(text, index) {
      any seen in result { seen.mention.index == index }
    }
  }

  // A text can have millions of sightings, so they aren't all kept.
  passage = Passage(text)
  var firsts = List<Sighting>(), indexes = Set<Size>(), furthest = Furthest<T>()
  for start in 0..passage.words.size {
    invariant @is_furthest(furthest, passage, start)
    invariant every first in firsts { @counts(passage, first.mention) }
    invariant every index in indexes {
      any first in firsts { first.mention.index == index }
    }

    invariant every earlier: Mention {
      if @counts(passage, earlier) and earlier.start < start { indexes.has(earlier.index) }
    }

    for seen in @visible_at(passage, start, edit furthest) {
      if indexes.add(seen.mention.index) { firsts.push(seen) }
    }
  }

  firsts
}

// For each word of a text, how far some names reach that begin there or earlier.
pub type Cover { reach: List<Size> }

pub fn Cover.hides(self, mention: Mention) -> Bool {
  @reach[mention.start] > mention.end
    or (mention.start > 0 and @reach[mention.start - 1] >= mention.end)
}

// Returns whether a name has both the word at `at` and the one before it.
pub fn Cover.runs_across(self, at: Size) -> Bool { at > 0 and @reach[at - 1] > at }

// Returns where the unbroken, confirmed names hide what another register finds.
pub fn Register.cover<T: Copy + Owned>(self, text: Passage) -> Cover {
  claim result.is_of(self, text)

  var reach = List<Size>(), furthest: Size = 0
  for start in 0..text.words.size {
    invariant reach.size == start and @is_reach(text, start - 1, furthest)

    furthest = max(furthest, @reach_from(text, start))
    reach.push(furthest)
  }

  Cover { reach }
}

fn Register.reach_from<T: Copy + Owned>(self, text: Passage, start: Size) -> Size {
  require start < text.words.size
  claim every outer: Mention {
    if outer.start == start and @can_hide(text, outer) { outer.end <= result }
  }

  claim result == 0 or any outer: Mention {
    outer.start == start and @can_hide(text, outer) and outer.end == result
  }

  var end: Size = 0
  mentions = @finder.mentions_at(text, start)
  for at, mention in mentions {
    invariant every outer in mentions[..at] {
      if @can_hide(text, outer) { outer.end <= end }
    }

    if mention.end > end
        and not @unconfirmed.has(@entries[mention.index].owner)
        and not @is_broken(text, mention) {
      end = mention.end
    }
  }

  end
}

// Returns about how many steps a search of `text` takes, or none if that's over `limit`.
pub fn Register.work<T>(self, text: Str, limit: Int) -> Int? {
  passage = Passage(text)
  var work = 0
  for start in 0..passage.words.size {
    work += @finder.work_at(passage, start)
    if work > limit { return none }
  }

  work
}

// ## The rules, for the claims

// The name is there, and only spaces, a bare hyphen or its own punctuation show between its words.
pub spec fn Register.is_whole<T>(self, text: Passage, mention: Mention) -> Bool {
  @finder.occurs(text, mention) and every at in mention.start + 1..mention.end {
    punctuation.is_bare_hyphen(text.gaps[at]) or every c in text.gaps[at].chars {
      punctuation.plain(c) == ' '
        or (Int(c) >= 128 and unicode.is_default_ignorable(c))
        or @entries[mention.index].marks.has(
          (punctuation.plain(c), text.edges[at] - text.edges[mention.start])
        )
    }
  }
}

// The name is there, and isn't inside a longer one that's whole, and is confirmed or its owner's.
spec fn Register.counts<T>(self, text: Passage, mention: Mention) -> Bool {
  @finder.occurs(text, mention) and not any outer: Mention {
    @is_whole(text, outer)
      and outer.start <= mention.start
      and mention.end <= outer.end
      and outer.end - outer.start > mention.end - mention.start
      and (not @unconfirmed.has(@entries[outer.index].owner)
        or @entries[outer.index].owner == @entries[mention.index].owner)
  }
}

// Whatever unconfirmed names are registered, an owner is named if one of its names is in the text
// and isn't inside a confirmed one. This goes from the longest names down to those of `size` words.
pub proof fn only_confirmed_names_hide<T: Key>(known: Register<T>, text: Passage, size: Int) {
  claim every mention: Mention {
    if known.finder.occurs(text, mention)
        and mention.end - mention.start >= size
        and not known.is_inside_confirmed(text, mention) {
      any named: Mention {
        known.counts(text, named)
          and known.entries[named.index].owner == known.entries[mention.index].owner
      }
    }
  }

  decreases text.words.size + 1 - size

  if size <= text.words.size { only_confirmed_names_hide(known, text, size + 1) }
}

spec fn Register.is_inside_confirmed<T>(self, text: Passage, mention: Mention) -> Bool {
  any outer: Mention {
    @finder.occurs(text, outer)
      and not @unconfirmed.has(@entries[outer.index].owner)
      and outer.start <= mention.start
      and mention.end <= outer.end
      and outer.end - outer.start > mention.end - mention.start
  }
}

// The words are inside a longer name that's whole and confirmed.
pub spec fn Register.shelters<T>(self, text: Passage, inner: Mention) -> Bool {
  any outer: Mention {
    @can_hide(text, outer)
      and outer.start <= inner.start
      and inner.end <= outer.end
      and outer.end - outer.start > inner.end - inner.start
  }
}

// A name that's whole and confirmed has both the word at `at` and the one before it.
pub spec fn Register.runs_across<T>(self, text: Passage, at: Int) -> Bool {
  any outer: Mention { @can_hide(text, outer) and outer.start < at < outer.end }
}

spec fn Register.can_hide<T>(self, text: Passage, outer: Mention) -> Bool {
  @is_whole(text, outer) and not @unconfirmed.has(@entries[outer.index].owner)
}

// `end` is how far the names reach that begin no later than the word at `at`.
spec fn Register.is_reach<T>(self, text: Passage, at: Int, end: Int) -> Bool {
  (every outer: Mention {
    if outer.start <= at and @can_hide(text, outer) { outer.end <= end }
  })
    and (end == 0 or any outer: Mention {
      outer.start <= at and @can_hide(text, outer) and outer.end == end
    })
}

pub spec fn Cover.is_of<T: Key>(self, known: Register<T>, text: Passage) -> Bool {
  @reach.size == text.words.size and every at, end in @reach { known.is_reach(text, at, end) }
}

// `furthest` is up to date with the names that begin before `start`.
spec fn Register.is_furthest<T: Copy + Owned>(
  self,
  furthest: Furthest<T>,
  text: Passage,
  start: Int,
) -> Bool {
  @are_whole(furthest, text, start) and every earlier: Mention {
    if @is_whole(text, earlier) and earlier.start < start { @is_reached(earlier, furthest) }
  }
}

spec fn Register.are_whole<T: Copy + Owned>(
  self,
  furthest: Furthest<T>,
  text: Passage,
  start: Int,
) -> Bool {
  every scope, outer in furthest {
    @is_whole(text, outer) and outer.start < start and @scope(outer) == scope
  }
}

spec fn Register.is_reached<T: Copy + Owned>(
  self,
  mention: Mention,
  furthest: Furthest<T>,
) -> Bool {
  mention.index < @entries.size
    and furthest.get(@scope(mention)) is some(outer)
    and (outer.end > mention.end or (outer.end == mention.end and outer.start <= mention.start))
}

pub spec fn Register.describes<T>(self, text: Passage, seen: Sighting) -> Bool {
  @finder.occurs(text, seen.mention)
    and seen.start == text.words[seen.mention.start].start
    and seen.end == text.words[seen.mention.end - 1].end
    and seen.is_broken == not @is_whole(text, seen.mention)
}

pub spec fn Register.is_named<T>(self, text: Str, index: Int) -> Bool {
  Passage(text) returns _
    and any mention: Mention { mention.index == index and @counts(Passage(text), mention) }
}

// Each way to write the name is looked for, as `owner`'s.
pub spec fn Register.lists<T>(self, name: Str, owner: T) -> Bool {
  names.phrases(name) returns _ and every phrase in names.phrases(name) {
    any index, entry in @entries {
      @finder.phrases[index] == phrase and identical(entry.owner, owner)
    }
  }
}

// Nothing is looked for but ways to write the entries' names.
pub spec fn Register.is_as_spelled<T>(self) -> Bool {
  every index, entry in @entries {
    names.phrases(entry.spelling) returns _
      and names.phrases(entry.spelling).has(@finder.phrases[index])
  }
}

// It has all that `earlier` had, and these names, and no others.
spec fn Register.has_gained<T>(self, earlier: Register<T>, spellings: [Name], owner: T) -> Bool {
  @extends(earlier)
    and (every name in spellings { @lists(name, owner) })
    and (if earlier.is_as_spelled() { @is_as_spelled() })
    and every entry in @entries[earlier.entries.size..] {
      identical(entry.owner, owner) and any name in spellings { entry.spelling == name }
    }
}

pub spec fn Register.extends<T>(self, earlier: Register<T>) -> Bool {
  identical(@unconfirmed, earlier.unconfirmed)
    and earlier.entries.size <= @entries.size
    and every index, entry in earlier.entries {
      identical(@entries[index], entry) and @finder.phrases[index] == earlier.finder.phrases[index]
    }
}
