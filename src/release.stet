// A proposal's flags as they are today, and its release by a partner.
import error
import json { Json }
import sql { Row }
import server/db { Tx }
import server/http
import server/row_ids { Id }
import server/verbs { Verbs }
import ./access { CaseStudies, Clients, Colleague, Partner, People, Proposals }
import ./clients { Client, Reuse }
import ./parts
import ./proposals { Proposal }
import ./register
import ./review { Directory, Flag, Permission }

pub fn add_routes(edit router: http.Router<Text>) {
  router.query("GET /proposals/:id/flags", show_flags)
  router.change("POST /proposals/:id/release", release)
}

data StudyOwner is Row { id: Id<CaseStudies>, client_id: Id<Clients>, reuse: Reuse }
data Leaver is Row { id: Id<People>, name: Text }

pub fn load_directory(colleague: Colleague, edit tx: Tx) -> Directory {
  var client_names = register.empty<Permission>()
  for client in clients.load_all(colleague, edit tx) {
    for name in client.names() {
      client_names.add(name, Permission { client_id: client.id, reuse: client.reuse })
    }
  }

  studies = tx.all<StudyOwner>("""
    select case_study.id, client_id, reuse
    from {access.case_studies(colleague)} join {access.clients(colleague)} on client.id = client_id
    """)

  leavers =
    tx.all<Leaver>("select id, name from {access.people(colleague)} where has_left order by id")
  var leaver_names = register.empty<Id<People>>()
  for leaver in leavers { leaver_names.add(leaver.name, leaver.id) }

  Directory {
    client_names,
    studies: Map.of(
      studies,
      study => (study.id, Permission { client_id: study.client_id, reuse: study.reuse }),
    ),
    leaver_names,
    leavers: Set.of(leavers.map(leaver => leaver.id)),
  }
}

pub fn flags_of(colleague: Colleague, edit tx: Tx, proposal: Proposal) -> List<Flag> {
  claim if succeeds {
    any Directory.flags(_, reader, title, checked) returned found {
      reader == proposal.client_id
        and title == proposal.title
        and (any parts.load(_, _, id) returned loaded { id == proposal.id and loaded == checked })
        and every flag in found { result.has(flag) }
    }
  }

  saved = parts.load(colleague, edit tx, proposal.id)
  directory = load_directory(colleague, edit tx)
  var flags = directory.flags(proposal.client_id, proposal.title, saved)
  if proposal.source_client_id is some(previous) and previous != proposal.client_id {
    flags.append(directory.leftovers(previous, proposal.title, saved))
  }

  flags
}

pub data Report is Json { id: Id<Proposals>, revision: Int, is_blocked: Bool, flags: List<Flag> }

fn show_flags(colleague: Colleague, edit tx: Tx, id: Id<Proposals>) -> Report {
  proposal = proposals.find(colleague, edit tx, id)
  flags = flags_of(colleague, edit tx, proposal)
  Report { id, revision: proposal.revision, is_blocked: review.is_blocked(flags), flags }
}

data Approval is Json { revision: Int }

fn release(partner: Partner, edit tx: Tx, id: Id<Proposals>, approval: Approval) -> Proposal {
  // What's released is the revision that the partner approved, and it has just passed its review.
  claim before access.mark_released(_, _, released, revision) {
    released == id
      and revision == approval.revision
      and any proposals.find(_, _, asked) returned current {
        asked == id
          and current.revision == revision
          and any flags_of(_, _, checked) returned flags {
            checked == current and not review.is_blocked(flags)
          }
      }
  }

  claim before flags_of(_, _, _) { clients.hold_register returned _ }

  colleague = http.caller_of_staff(partner)
  clients.hold_register(colleague, edit tx)

  proposal = proposals.find(colleague, edit tx, id)
  if proposal.status == :released {
    fail error.conflict("It's already released.", code: "released")
  }

  if proposal.revision != approval.revision {
    fail error.conflict("It has been edited since that revision. Read it again.", code: "edited")
  }

  if review.is_blocked(flags_of(colleague, edit tx, proposal)) {
    fail error.conflict("It has flags that block its release.", code: "flagged")
  }

  access.mark_released(partner, edit tx, id, approval.revision)
  proposals.find(colleague, edit tx, id)
}
