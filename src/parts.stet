// A proposal's sections, biographies and case studies.
import error
import json { Json }
import sql { Row }
import server/db { Tx }
import server/http { Created }
import server/row
import server/row_ids { Id }
import server/verbs { Verbs }
import ./access { CaseStudies, Colleague, Draft, Editor, Login, Parts, People, Proposals }
import ./case_studies { CaseStudy }
import ./clients { Client }
import ./content { Columns, Part, PartView, SavedPart }
import ./fields { Body, Name, Price }
import ./proposals
import ./staff { Person }

pub fn add_routes(edit router: http.Router<Login>) {
  router.change("POST /proposals/:id/sections", add_section)
  router.change("POST /proposals/:id/biographies", add_biography)
  router.change("POST /proposals/:id/case-studies", add_case_study)
  router.change("PATCH /proposals/:id/parts/:part_id", edit_part)
  router.change("DELETE /proposals/:id/parts/:part_id", remove_part)
  router.change("POST /proposals/:id/parts/:part_id/refresh", refresh_part)
  router.change("PUT /proposals/:id/order", reorder)
}

// ## Rows

const max_parts = 100

data PartRow is Row { id: Id<Parts>, columns: Columns }

fn PartRow.saved(self) -> SavedPart { SavedPart { id: @id, part: @columns.part() } }

pub fn load(colleague: Colleague, edit tx: Tx, id: Id<Proposals>) -> List<SavedPart> {
  tx.all<PartRow>("select * from {access.parts_of(colleague, id)} order by position")
    .map(found => found.saved())
}

pub fn append(edit tx: Tx, draft: Draft, part: Part) -> SavedPart {
  rows = draft.parts()
  if row.required(tx.one<Int>("select count(*) from {rows}")) >= max_parts {
    fail error.conflict("A proposal has at most {max_parts} parts.", code: "too_many_parts")
  }

  new = part.columns()
  id = row.required(tx.execute_one<Id<Parts>>("""
    insert into {rows} (
      proposal_id, position, kind, heading, text, is_confidential, price, is_standard,
      person_id, case_study_id, version)
    values (
      {draft.id}, (select coalesce(max(position), 0) + 1 from {rows}), {new.kind}, {new.heading}, {new.text},
      {new.is_confidential}, {new.price}, {new.is_standard},
      {new.person_id}, {new.case_study_id}, {new.version})
    returning id
    """))
  SavedPart { id, part }
}

// ## Adding

data NewSection is Json {
  heading: Name,
  text: Body,
  is_confidential: Bool = false,
  price: Price? = none,
  is_standard: Bool = false,
}

fn add_section(
  editor: Editor,
  edit tx: Tx,
  id: Id<Proposals>,
  new: NewSection,
) -> Created<PartView> {
  draft = access.edit_draft(editor, edit tx, id)
  part = Part {
    kind: :section(new.is_confidential, new.price, new.is_standard),
    heading: new.heading,
    text: new.text,
  }

  Created(append(edit tx, draft, part).view())
}

data NewBiography is Json { person_id: Id<People> }

fn add_biography(
  editor: Editor,
  edit tx: Tx,
  id: Id<Proposals>,
  new: NewBiography,
) -> Created<PartView> {
  draft = access.edit_draft(editor, edit tx, id)
  Created(append(edit tx, draft, current_biography(editor, edit tx, new.person_id)).view())
}

fn current_biography(colleague: Colleague, edit tx: Tx, id: Id<People>) -> Part {
  content.biography_of(error.found(tx.find<Person>(access.people(colleague), id)))
}

data NewCaseStudy is Json { case_study_id: Id<CaseStudies> }

fn add_case_study(
  editor: Editor,
  edit tx: Tx,
  id: Id<Proposals>,
  new: NewCaseStudy,
) -> Created<PartView> {
  draft = access.edit_draft(editor, edit tx, id)
  part = permitted_study(editor, edit tx, draft, new.case_study_id)
  Created(append(edit tx, draft, part).view())
}

fn permitted_study(colleague: Colleague, edit tx: Tx, draft: Draft, id: Id<CaseStudies>) -> Part {
  study = error.found(tx.find<CaseStudy>(access.case_studies(colleague), id))
  subject = row.required(tx.find<Client>(access.clients(colleague), study.client_id))
  reader = proposals.find(colleague, edit tx, draft.id).client_id
  wording = study.permitted(subject.reuse, reader) else fail error.conflict(
    "Its client allows no version of that case study.",
    code: "not_permitted",
  )
  content.study_in(study, wording)
}

// ## Changing

data Editable is Json {
  heading: Name,
  text: Body,
  is_confidential: Bool,
  price: Price?,
  is_standard: Bool,
}

fn edit_part(
  editor: Editor,
  edit tx: Tx,
  id: Id<Proposals>,
  part_id: Id<Parts>,
  patch: http.Patch<Editable>,
) -> PartView {
  rows = access.edit_draft(editor, edit tx, id).parts()
  before = error.found(tx.find<PartRow>(rows, part_id))
  was = before.columns
  Editable { heading, text, is_confidential, price, is_standard } = patch.applied_to(Editable {
    heading: was.heading,
    text: was.text,
    is_confidential: was.is_confidential,
    price: was.price,
    is_standard: was.is_standard,
  })

  if was.kind != :section and (is_confidential or price is not none) {
    fail error.bad_request("Only a section can have a price or be confidential.")
  }

  if was.kind != :section and is_standard {
    fail error.bad_request("Only a section can be standard.")
  }

  after = PartRow {
    id: part_id,
    columns: Columns { ..was, heading, text, is_confidential, price, is_standard },
  }

  tx.save(rows, before, after)
  after.saved().view()
}

fn remove_part(editor: Editor, edit tx: Tx, id: Id<Proposals>, part_id: Id<Parts>) {
  draft = access.edit_draft(editor, edit tx, id)
  tx.must_change("delete from {draft.parts()} where id = {part_id}")
}

// Replaces a biography or a case study with what the library has, and its client allows, today.
fn refresh_part(editor: Editor, edit tx: Tx, id: Id<Proposals>, part_id: Id<Parts>) -> PartView {
  draft = access.edit_draft(editor, edit tx, id)
  before = error.found(tx.find<PartRow>(draft.parts(), part_id))
  part = match before.columns.part().kind {
    :section(_, _, _) => fail error.bad_request("A section isn't from the library.")
    :biography(person) => current_biography(editor, edit tx, person)
    :case_study(study, _) => permitted_study(editor, edit tx, draft, study)
  }

  tx.save(draft.parts(), before, PartRow { id: part_id, columns: part.columns() })
  SavedPart { id: part_id, part }.view()
}

data Order is Json { part_ids: List<Int> }

fn reorder(editor: Editor, edit tx: Tx, id: Id<Proposals>, order: Order) {
  rows = access.edit_draft(editor, edit tx, id).parts()
  error.check(
    order.part_ids.sorted() == tx.all<Int>("select id from {rows} order by id"),
    "List each of the proposal's parts once.",
  )
  tx.execute(
    "update {rows} set position = array_position({order.part_ids}::bigint[], id) where proposal_id = {id}"
  )
}
