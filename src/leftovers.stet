// Flags what's left of the clients that a proposal was written for before: their names and their
// details.
import server/row_ids { Id }
import ./access { Clients, Parts, People }
import ./clients { Profile }
import ./content { SavedPart }
import ./details { Detail }
import ./directory { Directory, Permission }
import ./fields { Name }
import ./flags { Flag }
import ./names { Mention }
import ./register { Cover, Register, Sighting }
import ./words { Passage }

// ## Names

// An earlier client may allow its name, which is still likely to be a slip in the title or a
// section. If it doesn't allow it, `Directory.flags` has that.
pub fn name_flags(
  known: Directory,
  earlier: Set<Id<Clients>>,
  title: Str,
  parts: [SavedPart],
) -> List<Flag> {
  claim every flag in result { flag.problem == :leftover_name }
  claim result.is_empty()
    != (has_name(known, earlier, title) or any saved in parts {
      saved.part.kind is :section(_, _, _)
        and (has_name(known, earlier, saved.part.heading)
          or has_name(known, earlier, saved.part.text))
    })

  sections = parts.filter(saved => saved.part.kind is :section(_, _, _))
  names_in(known, earlier, title, none) + sections.flat_map(saved => {
    names_in(known, earlier, saved.part.heading, saved.id)
      + names_in(known, earlier, saved.part.text, saved.id)
  })
}

fn names_in(
  known: Directory,
  earlier: Set<Id<Clients>>,
  text: Str,
  part_id: Id<Parts>?,
) -> List<Flag> {
  claim every flag in result { flag.problem == :leftover_name }
  claim result.is_empty() != has_name(known, earlier, text)

  known.name_flags(:leftover_name, text, part_id, owner => {
    owner.reuse == :named and earlier.has(owner.client_id)
  })
}

// ## Details

// What one proposal is searched for, and what can excuse it besides the clients' names.
pub type Watch {
  details: Register<Id<Clients>>,
  own: Register<Id<Clients>>,
  staff: Register<Id<People>>,
}

pub fn Watch.new(earlier: [Profile], reader: Profile, take staff: Register<Id<People>>) -> Watch {
  claim result.is_for(earlier, reader) and identical(result.staff, staff)

  var details = register.empty<Id<Clients>>()
  for profile in earlier {
    details.add_all(texts_of(profile.all_details()), profile.client.value.id)
  }

  // Anyone can register a client, with any details.
  client = reader.client.value
  var own = register.empty<Id<Clients>>()
  if client.is_confirmed {
    own.add_all(client.names() + texts_of(reader.current_details()), client.id)
  }

  Watch { details, own, staff }
}

fn texts_of(all: [Detail]) -> List<Name> {
  claim every detail in all { result.has(detail.text) }
  claim every text in result {
    any detail in all { detail.text == text }
  }

  Set.of(all.map(detail => detail.text)).into_list()
}

pub fn Watch.flags(
  self,
  known: Register<Permission>,
  title: Str,
  parts: [SavedPart],
) -> List<Flag> {
  claim every flag in result { flag.problem == :leftover_detail }
  claim every left: Leftover {
    has_flag(result, left) == @is_left(known, title, parts, left)
  }

  @text_flags(known, title, none) + parts.flat_map(saved => @part_flags(known, saved))
}

fn Watch.part_flags(self, known: Register<Permission>, saved: SavedPart) -> List<Flag> {
  claim every flag in result { flag.problem == :leftover_detail }
  claim every left: Leftover { has_flag(result, left) == @is_in_part(known, saved, left) }

  if saved.part.kind is not :section(_, _, _) { return [] }
  @text_flags(known, saved.part.heading, saved.id) + @text_flags(known, saved.part.text, saved.id)
}

fn Watch.text_flags(
  self,
  known: Register<Permission>,
  text: Str,
  part_id: Id<Parts>?,
) -> List<Flag> {
  claim every flag in result { flag.problem == :leftover_detail }
  claim every left: Leftover { has_flag(result, left) == @is_in_text(known, text, left) }

  @search(known, text).into_list().map(left => Flag {
    problem: :leftover_detail,
    part_id,
    found: left.found,
    client_id: left.client_id,
  })
}

// A partner accepts what's `found`, so each way that a detail is written is a leftover of its own.
pub data Leftover { client_id: Id<Clients>, found: Text }

type Covers { names: Cover, own: Cover, staff: Cover }

fn Watch.search(self, known: Register<Permission>, text: Str) -> Set<Leftover> {
  claim every left: Leftover { result.has(left) == @is_in_text(known, text, left) }

  // Most texts have no detail at all, and needn't be searched for names.
  passage = Passage(text)
  if not @has_any(passage) { return Set() }
  covers = Covers {
    names: known.cover(passage),
    own: @own.cover(passage),
    staff: @staff.cover(passage),
  }

  var found = Set<Leftover>(), reached: Size = 0
  for start in 0..passage.words.size {
    // This is why `flagged_at` needn't look back at the earlier words.
    invariant @is_reach(known, passage, start - 1, reached)
    invariant every left: Leftover {
      found.has(left) == any mention: Mention {
        mention.start < start
          and @is_flagged(known, passage, mention)
          and @is_quote(text, passage, mention, left)
      }
    }

    flagged = @flagged_at(known, passage, covers, start, edit reached)
    found.extend(flagged.map(seen => @quote(text, passage, seen)))
  }

  found
}

fn Watch.quote(self, text: Str, passage: Passage, seen: Sighting) -> Leftover {
  proved require @details.describes(passage, seen)
  claim every left: Leftover {
    @is_quote(text, passage, seen.mention, left) == (left == result)
  }

  Leftover {
    client_id: @details.entries[seen.mention.index].owner,
    found: text[seen.start..seen.end],
  }
}

fn Watch.has_any(self, text: Passage) -> Bool {
  claim every mention: Mention {
    if @details.finder.occurs(text, mention) { result }
  }

  for start in 0..text.words.size {
    if not @details.finder.mentions_at(text, start).is_empty() { return true }
  }

  false
}

// `reached` is how far the unbroken, unexcused details reach that begin before `start`.
fn Watch.flagged_at(
  self,
  known: Register<Permission>,
  text: Passage,
  covers: Covers,
  start: Size,
  edit reached: Size,
) -> List<Sighting> {
  require start < text.words.size
  proved require @are_covers(known, text, covers) and @is_reach(known, text, start - 1, reached)
  claim @is_reach(known, text, start, reached)
  claim every seen in result {
    seen.mention.start == start
      and @details.describes(text, seen)
      and @is_flagged(known, text, seen.mention)
  }

  claim every mention: Mention {
    if mention.start == start and @is_flagged(known, text, mention) {
      any seen in result { seen.mention == mention }
    }
  }

  here = @unexcused_at(known, text, covers, start)
  longest =
    here.filter(seen => not seen.is_broken).max_by(seen => seen.mention.end)?.mention.end else 0
  flagged = here.filter(seen => seen.mention.end > reached and seen.mention.end >= longest)
  reached = max(reached, longest)
  flagged
}

fn Watch.unexcused_at(
  self,
  known: Register<Permission>,
  text: Passage,
  covers: Covers,
  start: Size,
) -> List<Sighting> {
  require start < text.words.size
  proved require @are_covers(known, text, covers)
  claim every seen in result {
    seen.mention.start == start
      and @details.describes(text, seen)
      and @is_unexcused(known, text, seen.mention)
  }

  claim every mention: Mention {
    if mention.start == start and @is_unexcused(known, text, mention) {
      any seen in result { seen.mention == mention }
    }
  }

  here = @details.sightings_at(text, start)
  if here.is_empty() { return [] }
  (named, owned) = (known.finder.mentions_at(text, start), @own.finder.mentions_at(text, start))
  here.filter(seen => {
    (mention, client) = (seen.mention, @details.entries[seen.mention.index].owner)
    not (covers.names.hides(mention)
      or covers.staff.hides(mention)
      or covers.own.hides(mention)
      or owned.any(same => same.end == mention.end)
      or named.any(
        same => same.end == mention.end and known.entries[same.index].owner.client_id == client
      ))
  })
}

// ## The rules, for the claims

// The text has the name of an earlier client that allows it.
spec fn has_name(known: Directory, earlier: Set<Id<Clients>>, text: Str) -> Bool {
  any index, entry in known.client_names.entries {
    earlier.has(entry.owner.client_id)
      and entry.owner.reuse == :named
      and known.client_names.is_named(text, index)
  }
}

// It looks for just the earlier clients' details. Only a confirmed reader excuses any, by its names
// and its current details.
spec fn Watch.is_for(self, earlier: [Profile], reader: Profile) -> Bool {
  client = reader.client.value
  @details.is_as_spelled()
    and (every profile in earlier {
      every detail in profile.ever() { @details.lists(detail.text, profile.client.value.id) }
    })
    and (every entry in @details.entries {
      any profile in earlier {
        entry.owner == profile.client.value.id
          and any detail in profile.ever() { entry.spelling == detail.text }
      }
    })
    and @own.is_as_spelled()
    and every entry in @own.entries {
      client.is_confirmed
        and (entry.spelling == client.name
          or (any alias in client.aliases { entry.spelling == alias })
          or any detail in reader.current() { entry.spelling == detail.text })
    }
}

pub spec fn Watch.is_left(
  self,
  known: Register<Permission>,
  title: Str,
  parts: [SavedPart],
  left: Leftover,
) -> Bool {
  @is_in_text(known, title, left) or any saved in parts { @is_in_part(known, saved, left) }
}

spec fn Watch.is_in_part(
  self,
  known: Register<Permission>,
  saved: SavedPart,
  left: Leftover,
) -> Bool {
  saved.part.kind is :section(_, _, _)
    and (@is_in_text(known, saved.part.heading, left) or @is_in_text(known, saved.part.text, left))
}

spec fn Watch.is_in_text(self, known: Register<Permission>, text: Str, left: Leftover) -> Bool {
  Passage(text) returns _ and any mention: Mention {
    @is_flagged(known, Passage(text), mention) and @is_quote(text, Passage(text), mention, left)
  }
}

spec fn Watch.is_quote(
  self,
  text: Str,
  passage: Passage,
  mention: Mention,
  left: Leftover,
) -> Bool {
  @details.finder.occurs(passage, mention)
    and @details.entries[mention.index].owner == left.client_id
    and text.slice(passage.words[mention.start].start, passage.words[mention.end - 1].end)
      is some(written)
    and written == left.found
}

spec fn Watch.is_flagged(
  self,
  known: Register<Permission>,
  text: Passage,
  mention: Mention,
) -> Bool {
  @is_unexcused(known, text, mention)
    and not any outer: Mention { @can_hide(known, text, outer) and is_within(mention, outer) }
}

// The detail is there. Its words aren't its client's name, or the reader's name or detail, and
// aren't inside a longer one of those, a confirmed name or a staff name.
spec fn Watch.is_unexcused(
  self,
  known: Register<Permission>,
  text: Passage,
  mention: Mention,
) -> Bool {
  @details.finder.occurs(text, mention)
    and not known.shelters(text, mention)
    and not @staff.shelters(text, mention)
    and not @own.shelters(text, mention)
    and not any same: Mention {
      same.start == mention.start
        and same.end == mention.end
        and (@own.finder.occurs(text, same)
          or (known.finder.occurs(text, same)
            and known.entries[same.index].owner.client_id == @details.entries[mention.index].owner))
    }
}

spec fn Watch.can_hide(self, known: Register<Permission>, text: Passage, outer: Mention) -> Bool {
  @is_unexcused(known, text, outer) and @details.is_whole(text, outer)
}

spec fn is_within(inner: Mention, outer: Mention) -> Bool {
  outer.start <= inner.start
    and inner.end <= outer.end
    and outer.end - outer.start > inner.end - inner.start
}

spec fn Watch.is_reach(
  self,
  known: Register<Permission>,
  text: Passage,
  at: Int,
  end: Int,
) -> Bool {
  (every outer: Mention {
    if outer.start <= at and @can_hide(known, text, outer) { outer.end <= end }
  })
    and (end == 0 or any outer: Mention {
      outer.start <= at and @can_hide(known, text, outer) and outer.end == end
    })
}

spec fn Watch.are_covers(self, known: Register<Permission>, text: Passage, covers: Covers) -> Bool {
  covers.names.is_of(known, text)
    and covers.own.is_of(@own, text)
    and covers.staff.is_of(@staff, text)
}

pub spec fn has_flag(flags: [Flag], left: Leftover) -> Bool {
  any flag in flags {
    flag.problem == :leftover_detail
      and flag.client_id == left.client_id
      and flag.found == left.found
  }
}

// No detail slips between the flags: one with no excuse is flagged, or is inside one that is. This
// goes from the longest down to those of `size` words.
pub proof fn no_detail_goes_unseen(
  watch: Watch,
  known: Register<Permission>,
  text: Passage,
  size: Int,
) {
  claim every mention: Mention {
    if watch.is_unexcused(known, text, mention) and mention.end - mention.start >= size {
      any shown: Mention {
        watch.is_flagged(known, text, shown) and (shown == mention or is_within(mention, shown))
      }
    }
  }

  decreases text.words.size + 1 - size

  if size <= text.words.size { no_detail_goes_unseen(watch, known, text, size + 1) }
}
