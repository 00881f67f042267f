// Cloning a proposal for a new client.
import error
import format
import json { Json }
import sql { Row }
import server/db { Tx }
import server/http { Created }
import server/row_ids { Id }
import server/verbs { Verbs }
import ./access { Clients, Colleague, Login, Parts, Proposals }
import ./carry { Carrier, Change, TooLong }
import ./case_studies { CaseStudy }
import ./clients { Reuse }
import ./content { PartView, SavedPart }
import ./fields { Name }
import ./flags { Flag }
import ./parts
import ./proposals { Proposal }
import ./review
import ./staff { Person }

pub fn add_routes(edit router: http.Router<Login>) {
  router.change("POST /proposals/:id/clone", clone)
}

data NewClone is Json { client_id: Id<Clients>, title: Name? = none }

data ChangedPart is Json { source_part_id: Int, change: Change }

data Clone is Json {
  proposal: format.Flat<Proposal>,
  parts: List<PartView>,
  changes: List<ChangedPart>,
  flags: List<Flag>,
}

Clone is row_ids.Searchable { skip flags }

fn clone(colleague: Colleague, edit tx: Tx, id: Id<Proposals>, new: NewClone) -> Created<Clone> {
  // Nothing that's saved in a clone has a price or is confidential.
  claim before parts.append(_, _, added_part) {
    (any Carrier.carry(_, _) returned outcome { outcome == added_part })
      and added_part.kind is not :section(true, _, _) | :section(_, some(_), _)
  }

  // Its title is the one that was asked for, or else the source's, blanked and swapped.
  claim before access.start_draft(_, _, reader, saved_title, _, _, _) {
    reader == new.client_id and any load_carrier(_, _, from, to) returned loaded {
      is_source(from, id)
        and to == reader
        and if new.title is some(given) {
          saved_title == given
        } else {
          loaded.is_title_from(from.title, saved_title)
        }
    }
  }

  // It remembers every other client that its source was for, or had been for.
  claim before access.start_draft(_, _, reader, _, _, _, remembered) {
    any proposals.find(_, _, asked) returned found {
      asked == id and are_earlier_clients(remembered, found, reader)
    }
  }

  // Each part is carried from that source to that client.
  claim before Carrier.carry(used, _) {
    any load_carrier(_, _, from, to) returned loaded {
      is_source(from, id) and to == new.client_id and identical(loaded, used)
    }
  }

  // Each of the source's parts is saved, unless it's one that a clone drops.
  claim if succeeds {
    any parts.load(_, _, from) returned loaded {
      were_carried(loaded)
        and any proposals.find(_, _, asked) returned found { asked == id and found.id == from }
    }
  }

  // It only writes to the draft that it starts, and never to the source.
  claim never uses access.edit_draft

  source = proposals.find(colleague, edit tx, id)
  carrier = load_carrier(colleague, edit tx, source, new.client_id)
  title = new.title else Name.of(carrier.carry_title(source.title)) else fail too_long()
  earlier = earlier_clients(source, new.client_id)
  draft = access.start_draft(
    colleague,
    edit tx,
    new.client_id,
    title,
    source.id,
    source.client_id,
    earlier,
  )

  var added = List<PartView>(), changes = List<ChangedPart>()
  originals = parts.load(colleague, edit tx, source.id)
  for at, saved in originals {
    invariant were_carried(originals[..at])

    carried = carrier.carry(saved.part) catch TooLong(_) { fail too_long() }
    if carry.change_to(saved.part, carried) is some(change) {
      changes.push(ChangedPart { source_part_id: saved.id.value, change })
    }

    if carried is some(part) { added.push(parts.append(edit tx, draft, part).view()) }
  }

  drop(carrier)  // The review loads every name again.
  proposal = proposals.find(colleague, edit tx, draft.id)
  flags = review.flags_of(colleague, edit tx, proposal)
  Created(Clone { proposal: format.Flat(proposal), parts: added, changes, flags })
}

// A source's own client is never among its earlier ones, so each is listed once.
fn earlier_clients(source: Proposal, reader: Id<Clients>) -> List<Id<Clients>> {
  claim are_earlier_clients(result, source, reader)

  (source.earlier_client_ids + [source.client_id]).filter(client => client != reader)
}

fn too_long() -> error.Error {
  error.conflict(
    "With the new client's details, a title, heading or text would be too long.",
    code: "too_long",
  )
}

data StudyRow is Row { study: CaseStudy, reuse: Reuse }

fn load_carrier(
  colleague: Colleague,
  edit tx: Tx,
  source: Proposal,
  reader: Id<Clients>,
) -> Carrier {
  // It swaps between the two clients as they have just been read. `between` says what that finds.
  claim if succeeds {
    result.reader == reader and any clients.load_profile(_, _, from_id) returned from {
      from_id == source.client_id and any clients.load_profile(_, _, to_id) returned to {
        to_id == reader and any carry.between(swapped_out, swapped_in, _, _) returned made {
          swapped_out == from
            and swapped_in == to
            and identical(made.0, result.shelter)
            and identical(made.1, result.swap)
        }
      }
    }
  }

  all_clients = clients.load_all(colleague, edit tx)
  new = clients.load_profile(colleague, edit tx, reader)
  previous = clients.load_profile(colleague, edit tx, source.client_id)

  source_parts = access.parts_of(colleague, source.id)
  people = tx.all<Person>(
    "select * from {access.people(colleague)} where id in (select person_id from {source_parts})"
  )
  studies = tx.all<StudyRow>("""
    select case_study.*, reuse
    from {access.case_studies(colleague)} join {access.clients(colleague)} on client.id = client_id
    where case_study.id in (select case_study_id from {source_parts})
    """)

  (shelter, swap) = carry.between(previous, new, all_clients, staff.load_names(colleague, edit tx))
  Carrier {
    reader,
    shelter,
    swap,
    people: Map.of(people, person => (person.id, person)),
    studies: Map.of(studies, found => (found.study.id, (found.study, found.reuse))),
  }
}

// ## The rules, for the claims

spec fn is_source(source: Proposal, id: Id<Proposals>) -> Bool {
  any proposals.find(_, _, asked) returned found { asked == id and found == source }
}

spec fn are_earlier_clients(earlier: [Id<Clients>], source: Proposal, reader: Id<Clients>) -> Bool {
  every client: Id<Clients> {
    earlier.has(client)
      == (client != reader
        and (client == source.client_id or source.earlier_client_ids.has(client)))
  }
}

spec fn were_carried(originals: [SavedPart]) -> Bool {
  every saved in originals {
    any Carrier.carry(_, original) returned carried {
      original == saved.part
        and (carried is none or any parts.append(_, _, added) returned _ { carried == added })
    }
  }
}
