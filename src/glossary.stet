// What each name and detail means in a clone from one client for another, and what takes its place.
import ./blanks
import ./clients { Client, Profile }
import ./details { Detail }
import ./register { Entry, Register, Sighting }

// The first three are the previous client's, and a detail has its label. The other two are anyone
// else's: a review flags a barred name, and not an allowed one.
pub type Meaning = name | alias | detail(Text) | barred_name | allowed_name

pub type Glossary {
  pub readonly known: Register<Meaning>,  // Its details are in the order that they're listed.
  pub readonly new_client: Client,
  pub readonly counterparts: List<Detail>,  // These are the new client's current details.
  pub readonly is_same_client: Bool,
}

// It starts with the previous client's contact and address, and every client's names, so that "Acme
// Bank" isn't taken for Acme.
pub fn Glossary.new(previous: Client, to: Profile, all_clients: [Client]) -> Glossary {
  require all_clients.has(previous)
  claim result.is_between(previous, to, previous.first())

  (new, counterparts) = (to.client.value, to.current_details())
  is_same_client = previous.id == new.id
  var known = names_of(all_clients, previous, new)
  if not is_same_client {
    add_details(edit known, previous.first_details(), counterparts)
  }

  Glossary { known, new_client: new, counterparts, is_same_client }
}

// Adds the previous client's `details` and `former_details`.
pub fn Glossary.add_lists_of(edit self, from: Profile) {
  claim every to: Profile {
    previous = from.client.value
    if (old self).is_between(previous, to, previous.first()) {
      @is_between(previous, to, from.ever())
    }
  }

  if @is_same_client { return }
  add_details(edit @known, from.details.value + from.former_details.value, @counterparts)
}

fn names_of(all_clients: [Client], previous: Client, new: Client) -> Register<Meaning> {
  claim if previous.id != new.id and all_clients.has(previous) { has_names(result, previous) }
  claim every entry in result.entries { entry.owner is not :detail(_) }

  var known = register.empty<Meaning>()
  for at, client in all_clients {
    invariant if previous.id != new.id and all_clients[..at].has(previous) {
      has_names(known, previous)
    }

    meaning = meaning_of(client, previous, new)
    known.add_all([client.name], meaning)
    known.add_all(client.aliases, if meaning == :name { :alias } else { meaning })
  }

  known
}

fn meaning_of(client: Client, previous: Client, new: Client) -> Meaning {
  if client.id == new.id { return :allowed_name }
  if client.id == previous.id { return :name }
  if client.reuse == :named { :allowed_name } else { :barred_name }
}

// One text may be listed under hundreds of labels, so this skips the pairs that could never win.
fn add_details(edit known: Register<Meaning>, added: [Detail], counterparts: [Detail]) {
  claim has_gained(known, old known, added)

  for at, detail in added {
    is_beaten = added[..at].any(earlier => {
      earlier.text == detail.text
        and (earlier.label == "address" or detail.label != "address")
        and (has_label(counterparts, earlier.label) or not has_label(counterparts, detail.label))
    })

    if not is_beaten { known.add_all([detail.text], :detail(detail.label)) }
  }
}

fn has_label(all: [Detail], label: Str) -> Bool { all.any(detail => detail.label == label) }

pub fn Glossary.entry(self, seen: Sighting) -> read Entry<Meaning> {
  @known.entries[seen.mention.index]
}

pub fn Glossary.meaning(self, seen: Sighting) -> read Meaning { @entry(seen).owner }

pub fn Glossary.is_detail(self, seen: Sighting) -> Bool { @meaning(seen) is :detail(_) }

// Returns whether the new client has a detail with this label.
pub fn Glossary.has_counterpart(self, label: Str) -> Bool { has_label(@counterparts, label) }

// Orders the details that compete for some words: the longest first, and then the first listed.
pub fn Glossary.rank(self, seen: Sighting) -> (Int, Int) {
  (-@known.finder.phrases[seen.mention.index].letters.size, seen.mention.index)
}

pub fn Glossary.replacement(self, seen: Sighting) -> Text {
  claim if @meaning(seen) is :name | :alias | :detail(_) { @is_counterpart(seen, result) }

  if @meaning(seen) is :detail(label) {
    blanks.detail_or_blank(label, @counterparts)
  } else {
    @new_client.name
  }
}

// ## The rules, for the claims

// It looks for each of the previous client's names and each of these details, and puts in the new
// client's. Nothing else is taken for a detail.
pub spec fn Glossary.is_between(self, previous: Client, to: Profile, wanted: [Detail]) -> Bool {
  new = to.client.value
  @new_client == new
    and @counterparts == to.current()
    and @is_same_client == (previous.id == new.id)
    and (every entry in @known.entries {
      if entry.owner is :detail(_) { previous.id != new.id and is_one_of(entry, wanted) }
    })
    and if previous.id != new.id { has_names(@known, previous) and has_details(@known, wanted) }
}

spec fn has_names(known: Register<Meaning>, previous: Client) -> Bool {
  known.lists(previous.name, :name)
    and every alias in previous.aliases { known.lists(alias, :alias) }
}

// Each text is looked for under one of its labels, and as an address if it's one.
spec fn has_details(known: Register<Meaning>, all: [Detail]) -> Bool {
  every detail in all {
    any same in all {
      same.text == detail.text
        and (same.label == "address" or detail.label != "address")
        and known.lists(same.text, :detail(same.label))
    }
  }
}

pub spec fn is_one_of(entry: Entry<Meaning>, all: [Detail]) -> Bool {
  any detail in all {
    entry.owner is :detail(label) and label == detail.label and entry.spelling == detail.text
  }
}

spec fn has_gained(known: Register<Meaning>, earlier: Register<Meaning>, added: [Detail]) -> Bool {
  known.extends(earlier)
    and has_details(known, added)
    and every entry in known.entries[earlier.entries.size..] { is_one_of(entry, added) }
}

pub spec fn Glossary.is_labelled(self, seen: Sighting) -> Bool {
  @known.entries.get(seen.mention.index) is some(entry) and entry.owner is :detail(_)
}

pub spec fn Glossary.is_counterpart(self, seen: Sighting, new: Str) -> Bool {
  entry = @known.entries.get(seen.mention.index) else return false
  match entry.owner {
    :name | :alias => new == @new_client.name
    :detail(label) => blanks.is_detail_or_blank(label, @counterparts, new)
    :barred_name | :allowed_name => false
  }
}
