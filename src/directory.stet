// Checks a proposal against the firm's directory of clients, case studies and leavers, and for
// blanks. These checks are the same wherever it was cloned from. A review and the list of affected
// drafts both ask here, so they can't disagree about a client's permission.
import server/row_ids { Id }
import ./access { CaseStudies, Clients, Parts }
import ./blanks { has_blank }
import ./case_studies { allowance, allows }
import ./clients { Client, Reuse }
import ./content { Kind, Part, SavedPart }
import ./flags { Flag, Problem, has_unliftable_flag }
import ./register { Register }
import ./staff { Leavers }

pub data Permission { client_id: Id<Clients>, reuse: Reuse }

fn Permission.new(client: Client) -> Permission {
  Permission { client_id: client.id, reuse: client.reuse }
}

// What a proposal is checked against.
pub data Directory {
  client_names: Register<Permission>,
  studies: Map<Id<CaseStudies>, Permission>,
  leavers: Leavers,
}

pub fn register_of(clients: [Client]) -> Register<Permission> {
  claim is_register_of(result, clients)

  unconfirmed = clients.filter(client => not client.is_confirmed)
  var known = register.empty(Set.of(unconfirmed.map(client => Permission(client))))
  for client in clients { known.add_all(client.names(), Permission(client)) }
  known
}

// Returns the flags of a proposal for the client `reader`.
pub fn Directory.flags(self, reader: Id<Clients>, title: Str, parts: [SavedPart]) -> List<Flag> {
  // The clients that are flagged are just those that are used without their permission.
  claim every client: Id<Clients> {
    flags_client(result, client) == @misuses(reader, title, parts, client)
  }

  claim every saved in parts { @knows_study(saved.part.kind) }
  claim flags_blank(result) == is_unfinished(title, parts)
  claim are_well_formed(result)

  // None of its other flags blocks a release.
  claim has_unliftable_flag(result) == not @is_clean(reader, title, parts)

  @text_flags(reader, title, none) + parts.flat_map(saved => @part_flags(reader, saved))
}

fn Directory.part_flags(self, reader: Id<Clients>, saved: SavedPart) -> List<Flag> {
  claim every client: Id<Clients> {
    flags_client(result, client) == @part_misuses(reader, saved.part, client)
  }

  claim @knows_study(saved.part.kind)
  claim flags_blank(result) == (has_blank(saved.part.heading) or has_blank(saved.part.text))
  claim are_well_formed(result)

  in_heading = @text_flags(reader, saved.part.heading, saved.id)
  in_text = @text_flags(reader, saved.part.text, saved.id)
  with_source(@source_flag(reader, saved), in_heading + in_text)
}

// Returns just the flags that are about one client's permission.
pub fn Directory.flags_about(
  self,
  client: Id<Clients>,
  reader: Id<Clients>,
  title: Str,
  parts: [SavedPart],
) -> List<Flag> {
  claim result.is_empty() != @misuses(reader, title, parts, client)

  about(client, @client_flags(reader, title, none))
    + parts.flat_map(saved => @part_flags_about(client, reader, saved))
}

fn Directory.part_flags_about(
  self,
  client: Id<Clients>,
  reader: Id<Clients>,
  saved: SavedPart,
) -> List<Flag> {
  claim result.is_empty() != @part_misuses(reader, saved.part, client)

  of_source = @source_flag(reader, saved).map(flag => about(client, [flag])) else []
  in_heading = about(client, @client_flags(reader, saved.part.heading, saved.id))
  in_text = about(client, @client_flags(reader, saved.part.text, saved.id))
  of_source + in_heading + in_text
}

fn about(client: Id<Clients>, flags: [Flag]) -> List<Flag> {
  claim result.is_empty() != flags_client(flags, client)

  flags.filter(flag => flag.client_id == client)
}

// A leaver's biography has their name in it, which needn't be flagged as well.
fn with_source(source: Flag?, in_words: [Flag]) -> List<Flag> {
  claim every flag in in_words { flag.problem == :departed_staff or result.has(flag) }
  claim if source is some(flag) { result.has(flag) }
  claim every flag in result { source == flag or in_words.has(flag) }

  first = source else return copy in_words
  [first]
    + in_words.filter(flag => flag.problem != :departed_staff or flag.person_id != first.person_id)
}

// Flags a biography or a case study for whose it is, whatever its text now says.
fn Directory.source_flag(self, reader: Id<Clients>, saved: SavedPart) -> Flag? {
  (part_id, found) = (saved.id, saved.part.heading)
  match saved.part.kind {
    :section(_, _, _) => none
    :biography(person_id) => {
      if not @leavers.ids.has(person_id) { return none }
      Flag { problem: :departed_staff, part_id, found, person_id }
    }
    :case_study(id, version) => {
      Permission { client_id, reuse } = @studies.get(id) else panic("a foreign key keeps its study")
      if allows(allowance(client_id, reuse, reader), version) { return none }
      Flag { problem: :case_study_not_permitted, part_id, found, client_id }
    }
  }
}

fn Directory.text_flags(self, reader: Id<Clients>, text: Str, part_id: Id<Parts>?) -> List<Flag> {
  claim every client: Id<Clients> {
    flags_client(result, client) == @misnames(reader, text, client)
  }

  claim flags_blank(result) == has_blank(text)
  claim are_well_formed(result)

  @client_flags(reader, text, part_id) + @leaver_flags(text, part_id) + blank_flags(text, part_id)
}

fn Directory.client_flags(self, reader: Id<Clients>, text: Str, part_id: Id<Parts>?) -> List<Flag> {
  claim every client: Id<Clients> {
    flags_client(result, client) == @misnames(reader, text, client)
  }

  claim every flag in result { flag.problem == :client_name and flag.client_id is not none }

  @name_flags(:client_name, text, part_id, owner => {
    allowance(owner.client_id, owner.reuse, reader) != :named
  })
}

// Flags the names of the clients that `is_flagged` picks, each where it first appears in the text.
pub fn Directory.name_flags(
  self,
  problem: Problem,
  text: Str,
  part_id: Id<Parts>?,
  is_flagged: fn(Permission) -> Bool,
) -> List<Flag> {
  claim every flag in result { flag.problem == problem and flag.client_id is not none }
  claim every client: Id<Clients> {
    flags_client(result, client) == any index, entry in @client_names.entries {
      entry.owner.client_id == client
        and is_flagged(entry.owner)
        and @client_names.is_named(text, index)
    }
  }

  var flags = @client_names.first_sightings(text).filter_map(seen => {
    owner = @client_names.entries[seen.mention.index].owner
    if not is_flagged(owner) { return none }
    Flag { problem, part_id, found: text[seen.start..seen.end], client_id: owner.client_id }
  })

  flags.dedup()  // A name and its alias can both be found on the same words.
  flags
}

fn Directory.leaver_flags(self, text: Str, part_id: Id<Parts>?) -> List<Flag> {
  claim every flag in result { flag.problem == :departed_staff and flag.client_id is none }

  @leavers.names.first_sightings(text).map(seen => Flag {
    problem: :departed_staff,
    part_id,
    found: text[seen.start..seen.end],
    person_id: @leavers.names.entries[seen.mention.index].owner,
  })
}

fn blank_flags(text: Str, part_id: Id<Parts>?) -> List<Flag> {
  claim flags_blank(result) == has_blank(text)
  claim every flag in result { flag.problem == :blank and flag.client_id is none }

  blanks.listed_in(text).map(found => Flag { problem: :blank, part_id, found })
}

// ## The rules, for the claims

// It has each client's name and aliases, with that client's permission, and nothing else. Just the
// clients that no partner has confirmed are marked as such.
pub spec fn is_register_of(known: Register<Permission>, clients: [Client]) -> Bool {
  known.is_as_spelled()
    and (every client in clients { has_names_of(known, client) })
    and every entry in known.entries {
      any client in clients { is_name_of(entry, client) }
    }
    and every owner: Permission {
      known.unconfirmed.has(owner)
        == any client in clients { not client.is_confirmed and permission_of(client) == owner }
    }
}

spec fn has_names_of(known: Register<Permission>, client: Client) -> Bool {
  known.lists(client.name, permission_of(client))
    and every alias in client.aliases { known.lists(alias, permission_of(client)) }
}

spec fn is_name_of(entry: register.Entry<Permission>, client: Client) -> Bool {
  entry.owner == permission_of(client)
    and (entry.spelling == client.name or any alias in client.aliases { entry.spelling == alias })
}

spec fn permission_of(client: Client) -> Permission {
  Permission { client_id: client.id, reuse: client.reuse }
}

pub spec fn Directory.is_clean(self, reader: Id<Clients>, title: Str, parts: [SavedPart]) -> Bool {
  not is_unfinished(title, parts)
    and every client: Id<Clients> { not @misuses(reader, title, parts, client) }
}

// A proposal for `reader` has the client's name or case study, without its permission.
pub spec fn Directory.misuses(
  self,
  reader: Id<Clients>,
  title: Str,
  parts: [SavedPart],
  client: Id<Clients>,
) -> Bool {
  @misnames(reader, title, client)
    or any saved in parts { @part_misuses(reader, saved.part, client) }
}

spec fn Directory.part_misuses(self, reader: Id<Clients>, part: Part, client: Id<Clients>) -> Bool {
  @misnames(reader, part.heading, client)
    or @misnames(reader, part.text, client)
    or @is_barred_study(reader, part.kind, client)
}

spec fn Directory.misnames(self, reader: Id<Clients>, text: Str, client: Id<Clients>) -> Bool {
  client != reader and any index, entry in @client_names.entries {
    entry.owner.client_id == client
      and entry.owner.reuse != :named
      and @client_names.is_named(text, index)
  }
}

spec fn Directory.is_barred_study(
  self,
  reader: Id<Clients>,
  kind: Kind,
  client: Id<Clients>,
) -> Bool {
  client != reader
    and kind is :case_study(id, version)
    and @studies.get(id) is some(subject)
    and subject.client_id == client
    and (subject.reuse == :no_reuse or (subject.reuse == :anonymous and version == :named))
}

// A case study doesn't pass for want of a permission to judge it by.
spec fn Directory.knows_study(self, kind: Kind) -> Bool {
  if kind is :case_study(id, _) { @studies.has(id) } else { true }
}

spec fn is_unfinished(title: Str, parts: [SavedPart]) -> Bool {
  has_blank(title)
    or any saved in parts { has_blank(saved.part.heading) or has_blank(saved.part.text) }
}

pub spec fn flags_client(flags: [Flag], client: Id<Clients>) -> Bool {
  any flag in flags { flag.client_id == client }
}

spec fn flags_blank(flags: [Flag]) -> Bool {
  any flag in flags { flag.problem == :blank }
}

// None is a leftover detail, and a flag has a client just when it's about that client's permission.
spec fn are_well_formed(flags: [Flag]) -> Bool {
  every flag in flags {
    flag.problem != :leftover_detail
      and (flag.client_id is not none) == (flag.problem is :client_name | :case_study_not_permitted)
  }
}
