// Names that are initials, such as B&S, which are only found run together in capitals.
import keys
import server/scenarios
import ./companies { Company, cloned_from, draft, register_companies }
import ./firm { admin, approve, bid, discount_clients, flags, new_client, text_of }
import ./main { with_server }
import ./outcomes { Outcome, Role, flagged, swapped }

with scenarios
with Keys, KeyChecks = firm.test_keys()

test "initials aren't found in an ordinary word" {
  with_server(() => {
    register_companies()
    path = cloned_from(:h_and_s, :harbour, "Hands-on training for H&S.")
    expect text_of(path) == "Hands-on training for Harbour." and flags(admin(), path).is_empty()

    clean = draft(:harbour, "We will review salary bands.")
    expect flags(admin(), clean).is_empty() and approve(admin(), clean).status() == 200

    for text in ["B & S", "B and S", "BandS", "BANDS"] {
      named = draft(:harbour, text)
      expect flags(admin(), named) == ["client_name {text}"]
      expect admin().get("{named}/flags").int_at("flags.0.client_id") == Company.b_and_s.id()
    }
  })
}

test "initials that lose their full stops are found in a name that goes on in Japanese" {
  with_server(() => {
    register_companies()
    _ = new_client("J.P.モルガン")
    path = draft(:globex, "当社はJPモルガンに助言した。")
    expect firm.flags(admin(), path) == ["client_name JPモルガン"]
    expect approve(admin(), path).status() == 409
  })
}

test "a full stop ends a word, and joining any two initials needs capitals" {
  with_server(() => {
    (_, globex) = discount_clients()
    _ = (new_client("SA"), new_client("A.T.&T."))
    expect flags(admin(), bid(globex, "Made in the U.S.A. today")) == ["client_name S.A"]
    expect flags(admin(), bid(globex, "We advised AT&T.")) == ["client_name AT&T"]
    expect flags(admin(), bid(globex, "We advised at&t.")).is_empty()
  })
}

// ## Each way to run initials together

table Initial | capital: Str | small: Str {
  h           | "H"          | "h"
  a           | "A"          | "a"
  d           | "D"          | "d"
  accented    | "E\u{301}"   | "é"
  wide        | "Ｓ"         | "ｓ"
  cyrillic    | "Ж"          | "ж"
}

// What's between two initials in a name, and in a text that runs them together.
table Link | own: Str | run: Str {
  sign     | "&"      | "and"
  spaced   | " & "    | "AND"
  wide     | "＆"     | "And"
  spelled  | " and "  | "\u{ad}and"
  dotted   | ".&."    | "and"
  stop     | "."      | ""
}

// Each initial comes with whether the text has it as a capital, and the link before it.
type Initials = List<(Initial, Bool, Link)> where 2 <= it.size <= 4

test "initials are found run together just where each is a capital, and apart in any case" (
  cases: [Initials; 20],
  role: Role,
) {
  for initials in cases {
    var name = "", apart = "", run = ""
    for at, (initial, is_capital, link) in initials {
      if at > 0 {
        name.add(link.own)
        apart.add(link.own)
        run.add(link.run)
      }

      letter = if is_capital { initial.capital } else { initial.small }
      name.add(initial.capital)
      apart.add(letter)
      run.add(letter)
    }

    found = swapped(role.counterpart)
    unseen = Outcome { text: run, is_flagged: false }
    expect (name, run, role.clone(name, run))
      == (name, run, if initials.all(each => each.1) { found } else { unseen })
    expect (name, apart, role.clone(name, apart))
      == (name, apart, if initials.any(each => each.1) { found } else { flagged(apart) })
  }
}

test "a name with a longer word or a digit is still found run together in any case" {
  (name, text) = each(("AT&T", "atandt"), ("B&Q Ltd", "bandqltd"), ("B&2", "band2"))
  expect each(Role.all).clone(name, text) == flagged(text)
}
