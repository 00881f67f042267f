// The signs that a name begins or ends with, such as the brackets of (RED), which its swap takes.
import keys
import server/scenarios
import ./firm { admin, clone_for, column, fee_clients, new_proposal, write_section }
import ./main { with_server }
import ./samples { client, plain_carrier }

with scenarios
with Keys, KeyChecks = firm.test_keys()

test "a swap takes the signs that a name or an address begins with, and no others" {
  with_server(() => {
    red = `{"name": "(RED)", "aliases": ["Red (UK)", "Jones'"], "address": "#12, Mill Road"}`
    source = new_proposal(admin(), admin().post("/clients", red).int_at("id"))
    _ = write_section(admin(), source, "For (RED), at #12, Mill Road.")
    _ = write_section(admin(), source, "Jones's plan (for Red UK) is here.")
    expect column(clone_for(admin(), source, fee_clients().1), "parts", "text")
      == ["For Globex, at 900 Elm Street.", "Globex's plan (for Globex) is here."]
  })
}

// A name, and a way to write it that has left out or changed its brackets.
table Edged | registered: Str | bare: Str {
  plain     | "Red"           | "Red"
  bracketed | "(Red)"         | "Red"
  country   | "Red (UK)"      | "Red UK"
  numbered  | "[24]Red"       | "24 Red"
  exclaimed | "¡Red!"         | "Red"
  signed    | "@Red"          | "Red"
  priced    | "£ Red"         | "Red"
  plural    | "Reds'"         | "Reds"
  starred   | "*Red*"         | "Red"
}

test "a swap takes all of a name's own punctuation, and none of the text's" {
  (name, globex) = (each(Edged.all), client(2, "Globex"))
  previous = client(1, name.registered)
  to_globex = plain_carrier(previous, globex).swap
  for frame in ["#", "For # now", "(for #)", "(# is big)", "[for #]", "[# is big]", "#'s", "#, #"] {
    for written in [name.registered, name.bare] {
      expect to_globex.apply(frame.replace("#", written)) == frame.replace("#", "Globex")
    }
  }
}

test "a swap takes nothing else that's before a name" {
  (previous, globex) = (client(1, "(RED)"), client(2, "Globex"))
  expect plain_carrier(previous, globex).swap.apply("We thank (RED) today")
    == "We thank Globex today"
}

test "a sign between two names goes with just one of them" {
  (previous, globex) = (client(1, "*Red*"), client(2, "Globex"))
  expect plain_carrier(previous, globex).swap.apply("*Red*Red*") == "GlobexGlobex"
}
