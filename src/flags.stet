// What a flag says, which flags block a release, and which of those a partner can lift.
// review.stet gathers a proposal's flags.
import json { Json }
import server/row_ids { Id }
import ./access { Clients, Parts, People }

pub table Problem          | blocks_release: Bool {
  client_name              | true
  case_study_not_permitted | true
  blank                    | true
  leftover_detail          | true
  leftover_name            | false
  departed_staff           | false
}

pub Problem is Json

pub data Flag is Json {
  problem: Problem,
  part_id: Id<Parts>?,  // This is none for the title.
  found: Text,
  client_id: Id<Clients>? = none,
  person_id: Id<People>? = none,
}

// A leftover detail counts too, so pass the flags that are `unlifted`.
pub fn is_blocked(flags: [Flag]) -> Bool {
  claim result
    == (has_unliftable_flag(flags) or any flag in flags { flag.problem == :leftover_detail })

  flags.any(flag => flag.problem.blocks_release)
}

// ## Accepting

// Returns the flags that still stand once a partner has accepted these texts.
pub fn unlifted(flags: [Flag], accept: [Text]) -> List<Flag> {
  claim every flag: Flag {
    result.has(flag)
      == (flags.has(flag) and not (flag.problem == :leftover_detail and accept.has(flag.found)))
  }

  texts = Set.of(accept)
  flags.filter(flag => flag.problem != :leftover_detail or not texts.has(flag.found))
}

// Returns the texts that lift a flag, each once.
pub fn accepted(flags: [Flag], accept: [Text]) -> List<Text> {
  claim are_accepted(result, flags, accept)

  found = Set.of(flags.filter(flag => flag.problem == :leftover_detail).map(flag => flag.found))
  Set.of(accept.filter(text => found.has(text))).into_list()
}

// ## The rules, for the claims

// A flag blocks the release, whatever a partner accepts.
pub spec fn has_unliftable_flag(flags: [Flag]) -> Bool {
  any flag in flags {
    flag.problem is :client_name | :case_study_not_permitted | :blank
  }
}

pub spec fn are_accepted(texts: [Text], flags: [Flag], accept: [Text]) -> Bool {
  every text: Text {
    texts.has(text)
      == (accept.has(text)
        and any flag in flags { flag.problem == :leftover_detail and flag.found == text })
  }
}

pub spec fn are_all_accepted(flags: [Flag], accept: [Text]) -> Bool {
  every flag in flags { flag.problem != :leftover_detail or accept.has(flag.found) }
}
