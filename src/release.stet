// A partner's release of a proposal, once its review has no flag that blocks it.
import error
import json { Json }
import server/db { Tx }
import server/http
import server/row_ids { Id }
import server/verbs { Verbs }
import ./access { Login, Partner, Proposals }
import ./clients
import ./flags { accepted, are_accepted, are_all_accepted, is_blocked, unlifted }
import ./parts
import ./proposals { Proposal }
import ./review { flags_of, load_directory, load_watch, was_found, was_searched }

pub fn add_routes(edit router: http.Router<Login>) {
  router.change("POST /proposals/:id/release", release)
}

data Approval is Json { revision: Int, accept: List<Text> = [] }

fn release(partner: Partner, edit tx: Tx, id: Id<Proposals>, approval: Approval) -> Proposal {
  // What's released is the revision that the partner approved, and it has just passed its review.
  claim before access.mark_released(_, _, released, revision, _) {
    released == id
      and revision == approval.revision
      and any proposals.find(_, _, asked) returned current {
        asked == id and current.revision == revision and was_found(current, is_clean: true)
      }
  }

  // The partner accepted each detail that's left over in it, and just those are recorded.
  claim before access.mark_released(_, _, _, revision, recorded) {
    any proposals.find(_, _, asked) returned current {
      asked == id and current.revision == revision and any flags_of(_, _, _) returned found {
        was_searched(current, found)
          and are_all_accepted(found, approval.accept)
          and are_accepted(recorded, found, approval.accept)
      }
    }
  }

  claim before load_directory(_, _) { clients.hold_register returned _ }

  // A clean draft is released at its current revision, unless a read fails or a detail is left over
  // that wasn't accepted.
  claim access.mark_released called
    or clients.hold_register failed _
    or proposals.find failed _
    or parts.load failed _
    or load_directory failed _
    or load_watch failed _
    or any proposals.find(_, _, asked) returned current {
      asked == id
        and (current.status == :released
          or current.revision != approval.revision
          or was_found(current, is_clean: false)
          or any flags_of(_, _, _) returned found {
            was_searched(current, found) and not are_all_accepted(found, approval.accept)
          })
    }

  colleague = partner.colleague
  clients.hold_register(colleague, edit tx)

  proposal = proposals.find(colleague, edit tx, id)
  if proposal.status == :released {
    fail error.conflict("It's already released.", code: "released")
  }

  if proposal.revision != approval.revision {
    fail error.conflict("It has been edited since that revision. Read it again.", code: "edited")
  }

  flags = flags_of(colleague, edit tx, proposal)
  if is_blocked(unlifted(flags, approval.accept)) {
    fail error.conflict("It has flags that block its release.", code: "flagged")
  }

  access.mark_released(partner, edit tx, id, approval.revision, accepted(flags, approval.accept))
  proposals.find(colleague, edit tx, id)
}
