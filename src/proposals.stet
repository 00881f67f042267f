// Proposals. Each is for one client, and is a draft until a partner releases it.
import error
import format
import json { Json }
import sql { Row }
import server/db { Page, Tx }
import server/http { Created }
import server/row
import server/row_ids { Id }
import server/verbs { Verbs }
import ./access { Clients, Colleague, Editor, Login, People, Proposals, Status }
import ./clients { Client }
import ./content { PartView }
import ./fields { Name, Paging }
import ./parts

pub fn add_routes(edit router: http.Router<Login>) {
  router.read("GET /proposals", list_proposals)
  router.query("GET /proposals/:id", show_proposal)
  router.change("POST /proposals", add_proposal)
  router.change("PATCH /proposals/:id", retitle)
  router.change("DELETE /proposals/:id", delete_draft)
}

pub data Proposal is Json, Row {
  id: Id<Proposals>,
  client_id: Id<Clients>,
  author_id: Id<People>,
  source_id: Int?,  // What it was cloned from, which may have been deleted since.
  source_client_id: Id<Clients>?,
  earlier_client_ids: List<Id<Clients>>,  // Whom its text was written for before, oldest first.
  title: Name,
  status: Status,
  revision: Int,  // Every edit raises this.
  approved_by: Id<People>?,
  released_at: Moment?,
  accepted: List<Text>,  // The leftover details that its partner let through.
}

pub fn find(colleague: Colleague, edit tx: Tx, id: Id<Proposals>) -> Proposal {
  error.found(tx.find<Proposal>(access.proposals(colleague), id))
}

data Filter is http.Query { client_id: Int? = none, status: Status? = none }

fn list_proposals(colleague: Colleague, filter: Filter, paging: Paging) -> Page<Proposal> {
  var rows = access.proposals(colleague)
  if filter.client_id is some(client_id) { rows = rows.where("client_id = {client_id}") }
  if filter.status is some(status) { rows = rows.where("status = {status}") }
  db.page<Proposal>(rows, "id", paging.page())
}

pub data Document is Json { proposal: format.Flat<Proposal>, parts: List<PartView> }

pub fn show_proposal(colleague: Colleague, edit tx: Tx, id: Id<Proposals>) -> Document {
  proposal = format.Flat(find(colleague, edit tx, id))
  Document { proposal, parts: parts.load(colleague, edit tx, id).map(part => part.view()) }
}

data NewProposal is Json { client_id: Id<Clients>, title: Name }

fn add_proposal(colleague: Colleague, edit tx: Tx, new: NewProposal) -> Created<Proposal> {
  client = error.found(tx.find<Client>(access.clients(colleague), new.client_id))
  draft = access.start_draft(colleague, edit tx, client.id, new.title)
  Created(find(colleague, edit tx, draft.id))
}

data NewTitle is Json { title: Name }

fn retitle(editor: Editor, edit tx: Tx, id: Id<Proposals>, new: NewTitle) -> Proposal {
  draft = access.edit_draft(editor, edit tx, id)
  row.required(
    tx.execute_one<Proposal>(
      "update {draft.row()} set title = {new.title} where id = {id} returning *"
    )
  )
}

fn delete_draft(editor: Editor, edit tx: Tx, id: Id<Proposals>) {
  draft = access.edit_draft(editor, edit tx, id)
  tx.must_change("delete from {draft.row()} where id = {id}")
}
