// Decides what's wrong with a proposal. Its flags, its release and the list of drafts that a
// withdrawal affects all ask here, so they can't disagree.
import json { Json }
import server/row_ids { Id }
import ./access { CaseStudies, Clients, Parts, People }
import ./case_studies { allowance, allows }
import ./clients { Reuse }
import ./content { Blank, SavedPart }
import ./register { Register }

pub data Permission { client_id: Id<Clients>, reuse: Reuse }

// What a proposal is checked against.
pub data Directory {
  client_names: Register<Permission>,
  studies: Map<Id<CaseStudies>, Permission>,
  leaver_names: Register<Id<People>>,
  leavers: Set<Id<People>>,
}

pub table Problem          | blocks_release: Bool {
  client_name              | true
  case_study_not_permitted | true
  blank                    | true
  leftover_name            | false
  departed_staff           | false
}

pub Problem is Json

pub data Flag is Json {
  problem: Problem,
  part_id: Id<Parts>?,  // This is none for the title.
  found: Text,
  client_id: Id<Clients>? = none,
  person_id: Id<People>? = none,
}

pub fn is_blocked(flags: [Flag]) -> Bool { flags.any(flag => flag.problem.blocks_release) }

// Returns the flags of a proposal for the client `reader`.
pub fn Directory.flags(self, reader: Id<Clients>, title: Str, parts: [SavedPart]) -> List<Flag> {
  @text_flags(reader, title, none) + parts.flat_map(saved => @part_flags(reader, saved))
}

fn Directory.part_flags(self, reader: Id<Clients>, saved: SavedPart) -> List<Flag> {
  in_text = @text_flags(reader, saved.part.heading, saved.id)
    + @text_flags(reader, saved.part.text, saved.id)
  source = @source_flag(reader, saved) else return in_text

  // A leaver's biography has their name in it, which needn't be flagged as well.
  [source] + in_text.filter(flag => flag.person_id is none or flag.person_id != source.person_id)
}

// Flags a biography or a case study for whose it is, whatever its text now says.
fn Directory.source_flag(self, reader: Id<Clients>, saved: SavedPart) -> Flag? {
  (part_id, found) = (saved.id, saved.part.heading)
  match saved.part.kind {
    :section(_, _) => none
    :biography(person_id) => {
      if not @leavers.has(person_id) { return none }
      Flag { problem: :departed_staff, part_id, found, person_id }
    }
    :case_study(id, version) => {
      Permission { client_id, reuse } = @studies.get(id) else panic("a foreign key keeps its study")
      if allows(allowance(client_id, reuse, reader), version) { return none }
      Flag { problem: :case_study_not_permitted, part_id, found, client_id }
    }
  }
}

fn Directory.text_flags(self, reader: Id<Clients>, text: Str, part_id: Id<Parts>?) -> List<Flag> {
  @client_flags(reader, text, part_id) + @leaver_flags(text, part_id) + blank_flags(text, part_id)
}

// Each name is flagged where it first appears in the text.
fn Directory.client_flags(self, reader: Id<Clients>, text: Str, part_id: Id<Parts>?) -> List<Flag> {
  var flags = List<Flag>()
  for seen in @client_names.first_sightings(text) {
    Permission { client_id, reuse } = @client_names.entries[seen.mention.index].owner
    if allowance(client_id, reuse, reader) == :named { continue }
    flags.push(Flag {
      problem: :client_name,
      part_id,
      found: text[seen.start..seen.end],
      client_id,
    })
  }

  flags
}

fn Directory.leaver_flags(self, text: Str, part_id: Id<Parts>?) -> List<Flag> {
  @leaver_names.first_sightings(text).map(seen => Flag {
    problem: :departed_staff,
    part_id,
    found: text[seen.start..seen.end],
    person_id: @leaver_names.entries[seen.mention.index].owner,
  })
}

fn blank_flags(text: Str, part_id: Id<Parts>?) -> List<Flag> {
  left = Blank.all.filter(blank => text.contains(blank.marker))
  left.map(blank => Flag { problem: :blank, part_id, found: blank.marker })
}

// A clone's previous client may allow its name, which is still likely to be a slip in the title or
// a section. If it doesn't allow it, `flags` has that.
pub fn Directory.leftovers(
  self,
  previous: Id<Clients>,
  title: Str,
  parts: [SavedPart],
) -> List<Flag> {
  var flags = @leftovers_in(previous, title, none)
  for saved in parts {
    if saved.part.kind is not :section(_, _) { continue }
    flags.append(@leftovers_in(previous, saved.part.heading, saved.id))
    flags.append(@leftovers_in(previous, saved.part.text, saved.id))
  }

  flags
}

fn Directory.leftovers_in(
  self,
  previous: Id<Clients>,
  text: Str,
  part_id: Id<Parts>?,
) -> List<Flag> {
  wanted = Permission { client_id: previous, reuse: :named }
  @client_names.first_sightings(text)
    .filter(seen => @client_names.entries[seen.mention.index].owner == wanted)
    .map(seen => Flag {
      problem: :leftover_name,
      part_id,
      found: text[seen.start..seen.end],
      client_id: previous,
    })
}
