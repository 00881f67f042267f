// The library of case studies. Each is about one client, and may have an anonymous version.
import error
import format
import json { Json }
import sql { Row }
import server/db { Page, Tx }
import server/http { Created }
import server/row
import server/row_ids { Id }
import server/verbs { Verbs }
import ./access { CaseStudies, Clients, Colleague, Login, Partner }
import ./clients { Client, Reuse }
import ./fields { Body, Name, Paging }

pub fn add_routes(edit router: http.Router<Login>) {
  router.read("GET /case-studies", list_studies)
  router.read("GET /case-studies/:id", show_study)
  router.change("POST /case-studies", add_study)
  router.change("PATCH /case-studies/:id", change_study)
}

pub type Version = named | anonymous
pub Version is Json
pub Version is Row

pub data CaseStudy is Json, Row {
  id: Id<CaseStudies>,
  client_id: Id<Clients>,
  heading: Name,
  text: Body,
  anonymous_heading: Name?,
  anonymous_text: Body?,
}

// ## Permission

// What a proposal for `reader` may say about the client `subject`, which allows `reuse`. A client
// needs no permission to read about itself.
pub fn allowance(subject: Id<Clients>, reuse: Reuse, reader: Id<Clients>) -> Reuse {
  if subject == reader { :named } else { reuse }
}

pub table allows(allowed: Reuse, version: Version) -> Bool {
  :named     | _          => true
  :anonymous | :anonymous => true
  :anonymous | :named     => false
  :no_reuse  | _          => false
}

pub data Wording { version: Version, heading: Name, text: Body }

// Returns the fullest version that a proposal for `reader` may have, or none if it may have
// neither.
pub fn CaseStudy.permitted(self, reuse: Reuse, reader: Id<Clients>) -> Wording? {
  claim if @client_id == reader or reuse == :named {
    result == Wording { version: :named, heading: @heading, text: @text }
  } else if reuse == :anonymous
      and @anonymous_heading is some(heading)
      and @anonymous_text is some(text) {
    result == Wording { version: :anonymous, heading, text }
  } else {
    result is none
  }

  allowed = allowance(@client_id, reuse, reader)
  if allows(allowed, :named) {
    return Wording { version: :named, heading: @heading, text: @text }
  }

  if not allows(allowed, :anonymous) { return none }
  Wording { version: :anonymous, heading: try @anonymous_heading, text: try @anonymous_text }
}

// ## Routes

fn list_studies(colleague: Colleague, paging: Paging) -> Page<CaseStudy> {
  db.page<CaseStudy>(access.case_studies(colleague), "id", paging.page())
}

fn show_study(colleague: Colleague, id: Id<CaseStudies>) -> CaseStudy {
  error.found(db.find<CaseStudy>(access.case_studies(colleague), id))
}

data Texts is Json, Row {
  heading: Name,
  text: Body,
  anonymous_heading: Name?,
  anonymous_text: Body?,
}

fn Texts.validate(self) {
  error.check(
    (@anonymous_heading is none) == (@anonymous_text is none),
    "An anonymous version needs both a heading and a text.",
  )
}

data NewStudy is Json { client_id: Id<Clients>, texts: format.Flat<Texts> }

fn add_study(partner: Partner, edit tx: Tx, new: NewStudy) -> Created<CaseStudy> {
  texts = new.texts.value
  texts.validate()
  colleague = partner.colleague
  client = error.found(tx.find<Client>(access.clients(colleague), new.client_id))

  Created(row.required(tx.execute_one<CaseStudy>("""
    insert into {access.case_studies_to_manage(partner)}
      (client_id, heading, text, anonymous_heading, anonymous_text)
    values ({client.id}, {texts.heading}, {texts.text}, {texts.anonymous_heading}, {texts.anonymous_text})
    returning *
    """)))
}

data Editable is Row { id: Id<CaseStudies>, texts: Texts }

// Proposals have their own copies, so this only changes what's added or cloned from now on.
fn change_study(
  partner: Partner,
  edit tx: Tx,
  id: Id<CaseStudies>,
  patch: http.Patch<Texts>,
) -> CaseStudy {
  studies = access.case_studies_to_manage(partner)
  before = error.found(tx.find<Editable>(studies, id))
  texts = patch.applied_to(before.texts)
  texts.validate()

  tx.save(studies, before, Editable { id, texts })
  row.required(tx.find<CaseStudy>(studies, id))
}
