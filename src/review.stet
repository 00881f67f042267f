// Loads what a proposal is checked against, and gathers its flags as they are today. directory.stet
// finds those that any proposal can have, and leftovers.stet what's left of its earlier clients.
import json { Json }
import sql { Row }
import server/db { Tx }
import server/http
import server/row_ids { Id }
import server/verbs { Verbs }
import ./access { CaseStudies, Clients, Colleague, Login, Proposals }
import ./clients { Reuse }
import ./directory { Directory, Permission, is_register_of, register_of }
import ./flags { Flag, has_unliftable_flag, is_blocked, unlifted }
import ./leftovers { Leftover, Watch }
import ./parts
import ./proposals { Proposal }
import ./staff

pub fn add_routes(edit router: http.Router<Login>) {
  router.query("GET /proposals/:id/flags", show_flags)
}

data StudyOwner is Row { id: Id<CaseStudies>, client_id: Id<Clients>, reuse: Reuse }

fn load_study_owners(colleague: Colleague, edit tx: Tx) -> List<StudyOwner> {
  tx.all<StudyOwner>("""
    select case_study.id, client_id, reuse
    from {access.case_studies(colleague)} join {access.clients(colleague)} on client.id = client_id
    """)
}

pub fn load_directory(colleague: Colleague, edit tx: Tx) -> Directory {
  // It has every name and alias, and each permission is the one that has just been read.
  claim if succeeds {
    any clients.load_all(_, _) returned all { is_register_of(result.client_names, all) }
  }

  claim if succeeds {
    any load_study_owners(_, _) returned owners {
      every id, permission in result.studies {
        owners.has(StudyOwner { id, client_id: permission.client_id, reuse: permission.reuse })
      }
    }
  }

  all_clients = clients.load_all(colleague, edit tx)
  client_names = register_of(all_clients)
  studies = load_study_owners(colleague, edit tx)

  Directory {
    client_names,
    studies: Map.of(
      studies,
      study => (study.id, Permission { client_id: study.client_id, reuse: study.reuse }),
    ),
    leavers: staff.load_leavers(colleague, edit tx),
  }
}

pub fn load_watch(colleague: Colleague, edit tx: Tx, proposal: Proposal) -> Watch {
  // It's made from the details that have just been read, of its earlier clients and its own.
  claim if succeeds {
    any clients.load_profiles(_, _, ids) returned found {
      ids == proposal.earlier_client_ids and any clients.load_profile(_, _, id) returned own {
        id == proposal.client_id
          and any Watch.new(watched, allowed, _) returned made {
            watched == found and allowed == own and identical(made, result)
          }
      }
    }
  }

  earlier = clients.load_profiles(colleague, edit tx, proposal.earlier_client_ids)
  reader = clients.load_profile(colleague, edit tx, proposal.client_id)
  Watch(earlier, reader, staff.load_names(colleague, edit tx))
}

pub fn flags_of(colleague: Colleague, edit tx: Tx, proposal: Proposal) -> List<Flag> {
  claim if succeeds {
    any Directory.flags(_, reader, title, checked) returned found {
      reader == proposal.client_id
        and title == proposal.title
        and (any parts.load(_, _, id) returned loaded { id == proposal.id and loaded == checked })
        and every flag in found { result.has(flag) }
    }
  }

  claim if succeeds {
    was_found(proposal, is_clean: not has_unliftable_flag(result))
      and was_searched(proposal, result)
  }

  claim succeeds or parts.load failed _ or load_directory failed _ or load_watch failed _

  saved = parts.load(colleague, edit tx, proposal.id)
  directory = load_directory(colleague, edit tx)
  var flags = directory.flags(proposal.client_id, proposal.title, saved)
  if not proposal.earlier_client_ids.is_empty() {
    earlier = Set.of(proposal.earlier_client_ids)
    flags.append(leftovers.name_flags(directory, earlier, proposal.title, saved))
    watch = load_watch(colleague, edit tx, proposal)
    flags.append(watch.flags(directory.client_names, proposal.title, saved))
  }

  flags
}

pub data Report is Json { id: Id<Proposals>, revision: Int, is_blocked: Bool, flags: List<Flag> }

fn show_flags(colleague: Colleague, edit tx: Tx, id: Id<Proposals>) -> Report {
  proposal = proposals.find(colleague, edit tx, id)
  flags = unlifted(flags_of(colleague, edit tx, proposal), proposal.accepted)
  Report { id, revision: proposal.revision, is_blocked: is_blocked(flags), flags }
}

// ## The rules, for the claims

// These flags have just the details that are left over in the proposal, by what has been read.
pub spec fn was_searched(proposal: Proposal, flags: [Flag]) -> Bool {
  if proposal.earlier_client_ids.is_empty() {
    every flag in flags { flag.problem != :leftover_detail }
  } else {
    any load_directory(_, _) returned directory {
      any parts.load(_, _, id) returned saved {
        id == proposal.id and any load_watch(_, _, watched) returned watch {
          watched == proposal and every left: Leftover {
            leftovers.has_flag(flags, left)
              == watch.is_left(directory.client_names, proposal.title, saved, left)
          }
        }
      }
    }
  }
}

// The proposal's parts and the directory have been read, and this is the verdict on them.
pub spec fn was_found(proposal: Proposal, is_clean: Bool) -> Bool {
  any load_directory(_, _) returned directory {
    any parts.load(_, _, id) returned saved {
      id == proposal.id
        and directory.is_clean(proposal.client_id, proposal.title, saved) == is_clean
    }
  }
}
