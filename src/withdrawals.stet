// The drafts that a client's permission, as it is today, keeps from being released.
import error
import format
import json { Json }
import server/db { Tx }
import server/http
import server/row_ids { Id }
import server/verbs { Verbs }
import ./access { Clients, Colleague, Login, Partner }
import ./clients { Client }
import ./parts
import ./proposals { Proposal }
import ./release
import ./review { Directory, Flag }

pub fn add_routes(edit router: http.Router<Login>) {
  router.query("GET /clients/:id/affected-drafts", list_affected)
}

// Every draft is read afresh, since an index of names would miss an alias that's added later. These
// limit how much one request reads.
const max_drafts = 5_000
const reading_time = 5s

type DraftCount = Int where 1 <= it <= max_drafts
data Range is http.Query { after: Int = 0, limit: DraftCount = max_drafts }

data AffectedDraft is Json { proposal: format.Flat<Proposal>, flags: List<Flag> }

// `next` is there if some drafts haven't been read yet, even when `items` is empty.
data Affected is Json { items: List<AffectedDraft>, next: Int? }

fn list_affected(partner: Partner, edit tx: Tx, id: Id<Clients>, range: Range) -> Affected {
  // A page lists just the affected drafts among those that it reads, and `next` skips none.
  claim if succeeds {
    any load_drafts(_, _, after, count) returned loaded {
      after == range.after and any read in 0..=loaded.size {
        lists_affected(result.items, loaded[..read], id)
          and if result.next is some(next) {
            read > 0 and next == loaded[read - 1].id.value
          } else {
            read == loaded.size < count
          }
      }
    }
  }

  colleague = partner.colleague
  _ = error.found(tx.find<Client>(access.clients(colleague), id))
  directory = release.load_directory(colleague, edit tx)
  drafts = load_drafts(colleague, edit tx, range.after, range.limit + 1)

  deadline = Clock.monotonic() + reading_time
  var items = List<AffectedDraft>()
  for at, draft in drafts {
    invariant at <= range.limit and lists_affected(items, drafts[..at], id)

    if at == range.limit or (at > 0 and Clock.monotonic() > deadline) {
      return Affected { items, next: drafts[at - 1].id.value }
    }

    saved = parts.load(colleague, edit tx, draft.id)
    flags =
      directory.flags(draft.client_id, draft.title, saved).filter(flag => flag.client_id == id)
    if not flags.is_empty() {
      items.push(AffectedDraft { proposal: format.Flat(draft), flags })
    }
  }

  Affected { items, next: none }
}

fn load_drafts(colleague: Colleague, edit tx: Tx, after: Int, count: Int) -> List<Proposal> {
  tx.all<Proposal>("""
    select * from {access.proposals(colleague)}
    where status = 'draft' and id > {after} order by id limit {count}
    """)
}

// ## The rules, for the claims

spec fn lists_affected(items: [AffectedDraft], drafts: [Proposal], client: Id<Clients>) -> Bool {
  (every item in items { was_found(item.proposal.value, client, is_affected: true) })
    and every draft in drafts {
      was_found(draft, client, is_affected: false)
        or any item in items { item.proposal.value == draft }
    }
}

// The draft's parts and the directory have been read, and this is the verdict on them.
spec fn was_found(draft: Proposal, client: Id<Clients>, is_affected: Bool) -> Bool {
  any release.load_directory(_, _) returned directory {
    any parts.load(_, _, id) returned saved {
      id == draft.id
        and directory.misuses(draft.client_id, draft.title, saved, client) == is_affected
    }
  }
}
