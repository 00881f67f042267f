// Decides what's wrong with a proposal. Its flags, its release and the list of drafts that a
// withdrawal affects all ask here, so they can't disagree.
import json { Json }
import server/row_ids { Id }
import ./access { CaseStudies, Clients, Parts, People }
import ./case_studies { allowance, allows }
import ./clients { Reuse }
import ./content { Blank, Kind, SavedPart }
import ./names { is_at }
import ./register { Register }
import ./words

pub data Permission { client_id: Id<Clients>, reuse: Reuse }

// What a proposal is checked against.
pub data Directory {
  client_names: Register<Permission>,
  studies: Map<Id<CaseStudies>, Permission>,
  leaver_names: Register<Id<People>>,
  leavers: Set<Id<People>>,
}

pub table Problem          | blocks_release: Bool {
  client_name              | true
  case_study_not_permitted | true
  blank                    | true
  leftover_name            | false
  departed_staff           | false
}

pub Problem is Json

pub data Flag is Json {
  problem: Problem,
  part_id: Id<Parts>?,  // This is none for the title.
  found: Text,
  client_id: Id<Clients>? = none,
  person_id: Id<People>? = none,
}

pub fn is_blocked(flags: [Flag]) -> Bool {
  // So in a proposal that isn't blocked, every name and every case study is permitted.
  claim every client: Id<Clients> {
    if blocks_for(flags, client) { result }
  }

  flags.any(flag => flag.problem.blocks_release)
}

// Returns the flags of a proposal for the client `reader`.
pub fn Directory.flags(self, reader: Id<Clients>, title: Str, parts: [SavedPart]) -> List<Flag> {
  // Every client that's named without permission is flagged, and so is every case study that's in a
  // version which its client doesn't allow.
  claim @has_flagged(result, reader, words.keys(title))
  claim every saved in parts {
    @has_flagged(result, reader, words.keys(saved.part.heading))
      and @has_flagged(result, reader, words.keys(saved.part.text))
      and @has_flagged_study(result, reader, saved.part.kind)
  }

  @text_flags(reader, title, none) + parts.flat_map(saved => @part_flags(reader, saved))
}

fn Directory.part_flags(self, reader: Id<Clients>, saved: SavedPart) -> List<Flag> {
  claim @has_flagged(result, reader, words.keys(saved.part.heading))
  claim @has_flagged(result, reader, words.keys(saved.part.text))
  claim @has_flagged_study(result, reader, saved.part.kind)

  in_heading = @text_flags(reader, saved.part.heading, saved.id)
  in_text = @text_flags(reader, saved.part.text, saved.id)
  spec heading_flags = in_heading
  spec body_flags = in_text
  flags = with_source(@source_flag(reader, saved), in_heading + in_text)

  // What was flagged in the heading is still flagged.
  proof more_flags(self, heading_flags, flags, reader, words.keys(saved.part.heading))

  // So is what was flagged in the text.
  proof more_flags(self, body_flags, flags, reader, words.keys(saved.part.text))
  flags
}

// A leaver's biography has their name in it, which needn't be flagged as well.
fn with_source(source: Flag?, in_words: [Flag]) -> List<Flag> {
  claim every flag in in_words { flag.problem == :departed_staff or result.has(flag) }
  claim if source is some(flag) { result.has(flag) }

  first = source else return copy in_words
  [first]
    + in_words.filter(flag => flag.problem != :departed_staff or flag.person_id != first.person_id)
}

// Flags a biography or a case study for whose it is, whatever its text now says.
fn Directory.source_flag(self, reader: Id<Clients>, saved: SavedPart) -> Flag? {
  (part_id, found) = (saved.id, saved.part.heading)
  match saved.part.kind {
    :section(_, _) => none
    :biography(person_id) => {
      if not @leavers.has(person_id) { return none }
      Flag { problem: :departed_staff, part_id, found, person_id }
    }
    :case_study(id, version) => {
      Permission { client_id, reuse } = @studies.get(id) else panic("a foreign key keeps its study")
      if allows(allowance(client_id, reuse, reader), version) { return none }
      Flag { problem: :case_study_not_permitted, part_id, found, client_id }
    }
  }
}

fn Directory.text_flags(self, reader: Id<Clients>, text: Str, part_id: Id<Parts>?) -> List<Flag> {
  claim @has_flagged(result, reader, words.keys(text))

  @client_flags(reader, text, part_id) + @leaver_flags(text, part_id) + blank_flags(text, part_id)
}

// Each name is flagged where it first appears in the text.
fn Directory.client_flags(self, reader: Id<Clients>, text: Str, part_id: Id<Parts>?) -> List<Flag> {
  claim @has_flagged(result, reader, words.keys(text))

  var flags = List<Flag>()
  sightings = @client_names.first_sightings(text)
  for at, seen in sightings {
    invariant every earlier in sightings[..at] {
      @is_answered(flags, reader, earlier.mention.index)
    }

    Permission { client_id, reuse } = @client_names.entries[seen.mention.index].owner
    if allowance(client_id, reuse, reader) == :named { continue }
    flags.push(Flag {
      problem: :client_name,
      part_id,
      found: text[seen.start..seen.end],
      client_id,
    })
  }

  flags
}

fn Directory.leaver_flags(self, text: Str, part_id: Id<Parts>?) -> List<Flag> {
  @leaver_names.first_sightings(text).map(seen => Flag {
    problem: :departed_staff,
    part_id,
    found: text[seen.start..seen.end],
    person_id: @leaver_names.entries[seen.mention.index].owner,
  })
}

fn blank_flags(text: Str, part_id: Id<Parts>?) -> List<Flag> {
  left = Blank.all.filter(blank => text.contains(blank.marker))
  left.map(blank => Flag { problem: :blank, part_id, found: blank.marker })
}

// A clone's previous client may allow its name, which is still likely to be a slip in the title or
// a section. If it doesn't allow it, `flags` has that.
pub fn Directory.leftovers(
  self,
  previous: Id<Clients>,
  title: Str,
  parts: [SavedPart],
) -> List<Flag> {
  var flags = @leftovers_in(previous, title, none)
  for saved in parts {
    if saved.part.kind is not :section(_, _) { continue }
    flags.append(@leftovers_in(previous, saved.part.heading, saved.id))
    flags.append(@leftovers_in(previous, saved.part.text, saved.id))
  }

  flags
}

fn Directory.leftovers_in(
  self,
  previous: Id<Clients>,
  text: Str,
  part_id: Id<Parts>?,
) -> List<Flag> {
  wanted = Permission { client_id: previous, reuse: :named }
  @client_names.first_sightings(text)
    .filter(seen => @client_names.entries[seen.mention.index].owner == wanted)
    .map(seen => Flag {
      problem: :leftover_name,
      part_id,
      found: text[seen.start..seen.end],
      client_id: previous,
    })
}

// ## The rules, for the claims

spec fn Directory.may_name(self, reader: Id<Clients>, index: Int) -> Bool {
  @client_names.entries.get(index) is some(entry)
    and (entry.owner.client_id == reader or entry.owner.reuse == :named)
}

spec fn blocks_for(flags: [Flag], client: Id<Clients>) -> Bool {
  any flag in flags {
    flag.client_id == client and flag.problem is :client_name | :case_study_not_permitted
  }
}

spec fn Directory.is_answered(self, flags: [Flag], reader: Id<Clients>, index: Int) -> Bool {
  @may_name(reader, index)
    or @client_names.entries.get(index) is some(entry) and blocks_for(flags, entry.owner.client_id)
}

// Each name in the text is permitted or flagged, or is inside a longer one that is.
spec fn Directory.has_flagged(self, flags: [Flag], reader: Id<Clients>, text: [Text]) -> Bool {
  phrases = @client_names.finder.phrases
  every index, phrase in phrases {
    every start in 0..text.size {
      if is_at(text, phrase, start) {
        any outer in 0..phrases.size {
          @is_answered(flags, reader, outer)
            and names.is_or_holds(text, phrases, outer, index, start)
        }
      }
    }
  }
}

spec fn Directory.has_flagged_study(self, flags: [Flag], reader: Id<Clients>, kind: Kind) -> Bool {
  if kind is :case_study(id, version) {
    @studies.get(id) is some(subject)
      and (subject.client_id == reader
        or subject.reuse == :named
        or (subject.reuse == :anonymous and version == :anonymous)
        or blocks_for(flags, subject.client_id))
  } else {
    true
  }
}

proof fn more_flags(
  directory: Directory,
  few: [Flag],
  many: [Flag],
  reader: Id<Clients>,
  text: [Text],
) {
  require directory.has_flagged(few, reader, text)
  require every flag in few { flag.problem == :departed_staff or many.has(flag) }
  claim directory.has_flagged(many, reader, text)
}
