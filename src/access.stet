// Who is calling, and which rows they may reach. A statement can only get a table from one of these
// functions, so a handler can't forget a check.

import error
import json { Json }
import keys
import sql { Everyone, Row, Rows, Writable }
import server/auth
import server/db { Tx }
import server/http { SignedIn, Staff }
import server/row
import server/row_ids { Id }
import server/tables
import server/verbs

// ## Callers

// In order of rank, since the library knows a role by its number.
pub type Role = consultant | partner
pub Role is Json
pub Role is Row

// Who signed in, and with which token. Only the admin has no stored one.
pub type Login { id: Int, token_hash: [u8; 32]? }

// Anyone who works at the firm.
pub check Colleague { pub readonly id: Int, role: Role }
pub check Partner { pub readonly colleague: Colleague }

pub fn Colleague.is_partner(self) -> Bool { @role == :partner }

// A colleague who asks to work on a proposal. They have to be its author or a partner.
pub type Editor = Colleague

pub Colleague is verbs.Caller<Login> {
  checks = ["current token"]

  fn admit(take by: SignedIn<Login>, _given: (), edit tx: Tx) -> Colleague {
    by.id.colleague(edit tx)
  }

  fn rank(self) -> Int { Int(@role) }
}

pub Partner is verbs.Caller<Login> {
  checks = ["current token", "partner"]

  fn admit(take by: Staff<Login>, _given: (), edit tx: Tx) -> Partner {
    colleague = by.id.colleague(edit tx)
    if colleague.role != :partner { fail error.forbidden() }
    Partner { colleague }
  }
}

// A caller signs in before their request's body has arrived, and may have left or been demoted
// since. So they're looked up again in its transaction.
fn Login.colleague(self, edit tx: Tx) -> Colleague {
  hash = @token_hash else return Colleague { id: admin_id, role: :partner }
  role = tx.one<Role>("select role from {People.rows()} where id = {@id} and token_hash = {hash}")
    else fail error.new(401, "sign in to do this")
  Colleague { id: @id, role }
}

// The first migration adds this partner, who is there to add the real ones.
const admin_id = 1

data TokenOwner is Row { id: Int, role: Role }

// The admin's token is a setting. Every other is stored, as its hash.
pub fn sign_in(request: http.SignInRequest, admin_token: keys.Key) -> auth.SignIn<Login> {
  proof = auth.verify_key("ADMIN_TOKEN", request.bearer(), admin_token) catch e {
    return auth.key_unavailable(e)
  }

  if proof is not none {
    admin = Login { id: admin_id, token_hash: none }
    return auth.by_proof_lookup_with_id(proof, _ => :found(admin, Int(Role.partner)), account_of)
  }

  auth.by_hash_with_id(request.bearer(), find_login, account_of)
}

fn find_login(take hash: [u8; 32]) -> auth.LookupResult<Login> {
  owner = People.whole().find_by_token<TokenOwner>("token_hash", hash) else return :unknown
  :found(Login { id: owner.id, token_hash: hash }, Int(owner.role))
}

fn account_of(login: Login) -> Text { "{login.id}" }

// ## Staff

pub type People {}
People is tables.Shared { name = "person" }

pub People is row_ids.Table {
  Key = Int
  fn column() -> row_ids.Column { People.whole().ids_in("id") }
}

// The admin isn't one of the staff, so it has no biography and can't be changed.
fn staff() -> Writable<People, Everyone> { People.rows().where("id <> {admin_id}") }

pub fn people(_: Colleague) -> Rows<People> { staff().read_only() }
pub fn people_to_manage(_: Partner) -> Writable<People, Everyone> { staff() }

// Anyone may replace their own token, and a partner anyone's. Its maker has seen it, so that's
// recorded.
pub fn set_token(maker: Colleague, edit tx: Tx, id: Id<People>, hash: [u8; 32]) {
  is_own = id.value == maker.id
  if not is_own and not maker.is_partner() { fail error.forbidden() }
  if error.found(tx.one<Bool>("select has_left from {staff()} where id = {id}")) {
    fail error.conflict("That person has left the firm.", code: "has_left")
  }

  maker_id: Int? = if is_own { none } else { maker.id }
  tx.must_change(
    "update {staff()} set token_hash = {hash}, token_maker_id = {maker_id} where id = {id}"
  )
}

// ## Clients

pub type Clients {}
Clients is tables.Shared { name = "client" }

pub Clients is row_ids.Table {
  Key = Int
  fn column() -> row_ids.Column { Clients.whole().ids_in("id") }
}

pub type TakenNames {}
TakenNames is tables.Shared { name = "taken_name" }

pub fn clients(_: Colleague) -> Rows<Clients> { Clients.rows().read_only() }
pub fn clients_to_manage(_: Partner) -> Writable<Clients, Everyone> { Clients.rows() }

// Anyone may register a client, but only a partner can confirm it or record its permission.
pub fn new_clients(colleague: Colleague) -> Writable<Clients, Everyone> {
  Clients.rows().restrict_to("reuse = 'none' and is_confirmed = {colleague.is_partner()}")
}

pub fn taken_names(_: Colleague) -> Writable<TakenNames, Everyone> { TakenNames.rows() }

pub type RegisterLock {}
RegisterLock is tables.Shared { name = "register_lock" }

pub fn register_lock(_: Colleague) -> Writable<RegisterLock, Everyone> { RegisterLock.rows() }

// ## Case studies

pub type CaseStudies {}

CaseStudies is tables.Shared {
  name = "case_study"
  fixed = ["client_id"]
}

pub CaseStudies is row_ids.Table {
  Key = Int
  fn column() -> row_ids.Column { CaseStudies.whole().ids_in("id") }
}

pub fn case_studies(_: Colleague) -> Rows<CaseStudies> { CaseStudies.rows().read_only() }

// Partners keep the library, since what counts as anonymous is part of a client's permission.
pub fn case_studies_to_manage(_: Partner) -> Writable<CaseStudies, Everyone> { CaseStudies.rows() }

// ## Proposals

pub type Proposals {}

Proposals is tables.Shared {
  name = "proposal"
  fixed = ["client_id", "author_id", "earlier_client_ids"]
}

pub Proposals is row_ids.Table {
  Key = Int
  fn column() -> row_ids.Column { Proposals.whole().ids_in("id") }
}

pub type Status = draft | released
pub Status is Json
pub Status is Row

pub fn proposals(_: Colleague) -> Rows<Proposals> { Proposals.rows().read_only() }

// The right to change one draft. It reaches no other proposal's rows.
pub check Draft { pub readonly id: Id<Proposals> }

// An edit has to leave it a draft, so `mark_released` is the only way to release it.
pub fn Draft.row(self) -> Writable<Proposals, Everyone> {
  Proposals.rows().where("id = {@id}").restrict_to("status = 'draft'")
}

pub fn start_draft(
  author: Colleague,
  edit tx: Tx,
  client_id: Id<Clients>,
  title: Str,
  source_id: Id<Proposals>? = none,
  source_client_id: Id<Clients>? = none,
  earlier_client_ids: [Id<Clients>] = [],
) -> Draft {
  id = row.required(tx.execute_one<Id<Proposals>>("""
    insert into {Proposals.rows()} (
      client_id, author_id, title, source_id, source_client_id, earlier_client_ids)
    values (
      {client_id}, {author.id}, {title}, {source_id}, {source_client_id}, {earlier_client_ids}::bigint[])
    returning id
    """))
  Draft { id }
}

data Standing is Row { id: Int, author_id: Int, status: Status }

fn admit_editor(editor: Editor, edit tx: Tx, id: Id<Proposals>) -> Standing {
  found = error.found(tx.find<Standing>(Proposals.rows(), id))
  if editor.role != :partner and found.author_id != editor.id {
    fail error.forbidden("That's for the proposal's author and the partners.")
  }

  found
}

// Every edit begins here, so each one raises the revision.
pub fn edit_draft(editor: Editor, edit tx: Tx, id: Id<Proposals>) -> Draft {
  if admit_editor(editor, edit tx, id).status == :released {
    fail error.conflict("A released proposal can't be changed. Clone it.", code: "released")
  }

  tx.must_change("update {Proposals.rows()} set revision = revision + 1 where id = {id}")
  Draft { id }
}

// Only the revision that the partner read is released.
pub fn mark_released(
  partner: Partner,
  edit tx: Tx,
  id: Id<Proposals>,
  revision: Int,
  accepted: [Text],
) {
  tx.must_change("""
    update {Proposals.rows()}
    set status = 'released', approved_by = {partner.colleague.id}, released_at = now(),
      accepted = {accepted}::text[]
    where id = {id} and revision = {revision}
    """)
}

// ## Parts

pub type Parts {}

Parts is tables.Shared {
  name = "part"
  fixed = ["proposal_id"]
}

pub Parts is row_ids.Table {
  Key = Int
  fn column() -> row_ids.Column { Parts.whole().ids_in("id") }
}

pub fn parts_of(_: Colleague, id: Id<Proposals>) -> Rows<Parts> {
  Parts.rows().where("proposal_id = {id}").read_only()
}

pub fn Draft.parts(self) -> Writable<Parts, Everyone> {
  Parts.rows().restrict_to("proposal_id = {@id}")
}

// ## Comments

pub type Comments {}

Comments is tables.Shared {
  name = "comment"
  fixed = ["proposal_id", "author_id"]
}

pub Comments is row_ids.Table {
  Key = Int
  fn column() -> row_ids.Column { Comments.whole().ids_in("id") }
}

// package.stet lets only comments.stet call this, so no clone can copy a comment.
pub fn comments_on(editor: Editor, edit tx: Tx, id: Id<Proposals>) -> Writable<Comments, Everyone> {
  _ = admit_editor(editor, edit tx, id)
  Comments.rows().restrict_to("proposal_id = {id}")
}
