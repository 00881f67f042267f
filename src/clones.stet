// Cloning a proposal for a new client.
import error
import format
import json { Json }
import sql { Row }
import server/db { Tx }
import server/http { Created }
import server/row_ids { Id }
import server/verbs { Verbs }
import ./access { Clients, Colleague, Parts, Proposals }
import ./carry { Carrier, Change, TooLong }
import ./case_studies { CaseStudy }
import ./clients { Reuse }
import ./content { PartView }
import ./fields { Name }
import ./parts
import ./proposals { Proposal }
import ./release
import ./review { Flag }
import ./staff { Person }
import ./swap

pub fn add_routes(edit router: http.Router<Text>) {
  router.change("POST /proposals/:id/clone", clone)
}

data NewClone is Json { client_id: Id<Clients>, title: Name? = none }

data ChangedPart is Json { source_part_id: Int, change: Change }

data Clone is Json {
  proposal: format.Flat<Proposal>,
  parts: List<PartView>,
  changes: List<ChangedPart>,
  flags: List<Flag>,
}

Clone is row_ids.Searchable { skip flags }

fn clone(colleague: Colleague, edit tx: Tx, id: Id<Proposals>, new: NewClone) -> Created<Clone> {
  // Nothing that's saved in a clone has a price or is confidential.
  claim before parts.append(_, _, added_part) {
    (any Carrier.carry(_, _) returned outcome { outcome == added_part })
      and added_part.kind is not :section(true, _) | :section(_, some(_))
  }

  // It only writes to the draft that it starts, and never to the source.
  claim never uses access.edit_draft

  source = proposals.find(colleague, edit tx, id)
  carrier = load_carrier(colleague, edit tx, source, new.client_id)
  title = new.title else Name.of(carrier.carry_title(source.title)) else fail too_long()
  draft = access.start_draft(colleague, edit tx, new.client_id, title, source.id, source.client_id)

  var added = List<PartView>(), changes = List<ChangedPart>()
  for saved in parts.load(colleague, edit tx, source.id) {
    carried = carrier.carry(saved.part) catch TooLong(_) { fail too_long() }
    if carry.change_to(saved.part, carried) is some(change) {
      changes.push(ChangedPart { source_part_id: saved.id.value, change })
    }

    if carried is some(part) { added.push(parts.append(edit tx, draft, part).view()) }
  }

  proposal = proposals.find(colleague, edit tx, draft.id)
  flags = release.flags_of(colleague, edit tx, proposal)
  Created(Clone { proposal: format.Flat(proposal), parts: added, changes, flags })
}

fn too_long() -> error.Error {
  error.conflict(
    "With the new client's details, a title, heading or text would be too long.",
    code: "too_long",
  )
}

data StudyRow is Row { study: CaseStudy, reuse: Reuse }

fn load_carrier(
  colleague: Colleague,
  edit tx: Tx,
  source: Proposal,
  reader: Id<Clients>,
) -> Carrier {
  all_clients = clients.load_all(colleague, edit tx)
  new = error.found(all_clients.first_where(client => client.id == reader))
  previous = all_clients.first_where(client => client.id == source.client_id)
    else panic("a foreign key keeps a proposal's client")

  source_parts = access.parts_of(colleague, source.id)
  people = tx.all<Person>(
    "select * from {access.people(colleague)} where id in (select person_id from {source_parts})"
  )
  studies = tx.all<StudyRow>("""
    select case_study.*, reuse
    from {access.case_studies(colleague)} join {access.clients(colleague)} on client.id = client_id
    where case_study.id in (select case_study_id from {source_parts})
    """)

  Carrier {
    reader,
    swap: swap.between(previous, new, all_clients),
    people: Map.of(people, person => (person.id, person)),
    studies: Map.of(studies, found => (found.study.id, (found.study, found.reuse))),
  }
}
