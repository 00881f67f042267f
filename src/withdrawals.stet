// The drafts that a client's permission, as it is today, keeps from being released.
import error
import format
import json { Json }
import server/db { Tx }
import server/http
import server/row_ids { Id }
import server/verbs { Verbs }
import ./access { Clients, Colleague, Login, Partner }
import ./clients { Client }
import ./content { SavedPart }
import ./directory { Directory }
import ./flags { Flag }
import ./parts
import ./proposals { Proposal }
import ./review

pub fn add_routes(edit router: http.Router<Login>) {
  router.query("GET /clients/:id/affected-drafts", list_affected)
}

// Every draft is read afresh, since an index of names would miss an alias that's added later. These
// limit how much one request reads.
const max_drafts = 5_000
const max_earlier_clients = 1_000_000
const reading_time = 5s

// A draft that takes more steps than this is listed unchecked. That keeps a page within 20 s, and
// within a request's memory.
const max_work = 300_000_000

type DraftCount = Int where 1 <= it <= max_drafts
data Range is http.Query { after: Int = 0, limit: DraftCount = max_drafts }

data AffectedDraft is Json {
  proposal: format.Flat<Proposal>,
  flags: List<Flag>,
  is_unchecked: Bool,
}

// `next` is there if some drafts haven't been read yet, even when `items` is empty.
data Affected is Json { items: List<AffectedDraft>, next: Int? }

fn list_affected(partner: Partner, edit tx: Tx, id: Id<Clients>, range: Range) -> Affected {
  // Of the drafts that it reads, a page lists just those that are affected or too costly to check,
  // and `next` skips none.
  claim if succeeds {
    any load_drafts(_, _, after, count) returned loaded {
      after == range.after and any read in 0..=loaded.size {
        lists_affected(result.items, loaded[..read], id)
          and if result.next is some(next) {
            read > 0 and next == loaded[read - 1].id.value
          } else {
            read == loaded.size < count
          }
      }
    }
  }

  deadline = Clock.monotonic() + reading_time
  colleague = partner.colleague
  _ = error.found(tx.find<Client>(access.clients(colleague), id))
  directory: Directory? = if has_too_many_names(colleague, edit tx) {
    none
  } else {
    review.load_directory(colleague, edit tx)
  }

  limit = page_limit(colleague, edit tx, range)
  drafts = load_drafts(colleague, edit tx, range.after, limit + 1)

  var items = List<AffectedDraft>(), page_work = 0
  for at, draft in drafts {
    invariant at <= limit and lists_affected(items, drafts[..at], id)

    if at == limit or (at > 0 and (page_work > max_work or Clock.monotonic() > deadline)) {
      return Affected { items, next: drafts[at - 1].id.value }
    }

    if directory is some(known)
        and check(known, draft, parts.load(colleague, edit tx, draft.id), id)
          is some((flags, work)) {
      page_work += work
      if not flags.is_empty() {
        items.push(AffectedDraft { proposal: format.Flat(draft), flags, is_unchecked: false })
      }
    } else {
      items.push(AffectedDraft { proposal: format.Flat(draft), flags: [], is_unchecked: true })
    }
  }

  Affected { items, next: none }
}

// Returns a draft's flags about the client and the work that they took, or none if that's too much.
fn check(
  directory: Directory,
  draft: Proposal,
  saved: [SavedPart],
  client: Id<Clients>,
) -> (List<Flag>, Int)? {
  claim if result is some((flags, _)) {
    flags.is_empty() != directory.misuses(draft.client_id, draft.title, saved, client)
  }

  names = directory.client_names
  var work = try names.work(draft.title, max_work)
  for SavedPart { part, .. } in saved {
    work += try names.work(part.heading, max_work - work)
    work += try names.work(part.text, max_work - work)
  }

  // A page keeps its flags until it's sent, and a byte that they quote can take six in JSON.
  flags = directory.flags_about(client, draft.client_id, draft.title, saved)
  work += flags.sum(flag => 8192 + 64 * flag.found.size)
  if work > max_work { none } else { (flags, work) }
}

// Returns whether just loading the directory is more work than a draft may take. It stops adding up
// as soon as it knows.
fn has_too_many_names(colleague: Colleague, edit tx: Tx) -> Bool {
  tx.one<Int>("""
    select 1 from (
      select sum(2048 * names + 128 * name_bytes + 8 * other_bytes) over (rows unbounded preceding) as work
      from (
        select 1 + cardinality(aliases) as names,
          octet_length(name || array_to_string(aliases, '')) as name_bytes,
          octet_length(concat(contact, address)) as other_bytes
        from {access.clients(colleague)}
        union all select 1, octet_length(name), 0 from {access.people(colleague)} where has_left
      ) sizes
    ) totals
    where work > {max_work} limit 1
    """)
    is not none
}

// A draft comes with all of its earlier clients, so a page reads fewer drafts if they have many.
fn page_limit(colleague: Colleague, edit tx: Tx, range: Range) -> DraftCount {
  tx.one<DraftCount>("""
    select drafts from (
      select count(*) over so_far as drafts, sum(cardinality(earlier_client_ids)) over so_far as clients
      from {access.proposals(colleague)} where status = 'draft' and id > {range.after}
      window so_far as (order by id rows unbounded preceding) order by id limit {range.limit}
    ) totals
    where clients > {max_earlier_clients} limit 1
    """)
    else range.limit
}

fn load_drafts(colleague: Colleague, edit tx: Tx, after: Int, count: Int) -> List<Proposal> {
  tx.all<Proposal>("""
    select * from {access.proposals(colleague)}
    where status = 'draft' and id > {after} order by id limit {count}
    """)
}

// ## The rules, for the claims

spec fn lists_affected(items: [AffectedDraft], drafts: [Proposal], client: Id<Clients>) -> Bool {
  (every item in items {
    item.is_unchecked == item.flags.is_empty()
      and if item.is_unchecked {
        was_too_costly(item.proposal.value)
      } else {
        was_found(item.proposal.value, client, is_affected: true)
      }
  })
    and every draft in drafts {
      was_found(draft, client, is_affected: false)
        or any item in items { item.proposal.value == draft }
    }
}

spec fn was_too_costly(draft: Proposal) -> Bool {
  has_too_many_names returned true
    or any check(_, tried, _, _) returned outcome { tried == draft and outcome is none }
}

// The draft's parts and the directory have been read, and this is the verdict on them.
spec fn was_found(draft: Proposal, client: Id<Clients>, is_affected: Bool) -> Bool {
  any review.load_directory(_, _) returned directory {
    any parts.load(_, _, id) returned saved {
      id == draft.id
        and directory.misuses(draft.client_id, draft.title, saved, client) == is_affected
    }
  }
}
