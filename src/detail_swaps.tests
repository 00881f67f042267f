// What a clone puts in place of the previous client's contact, address and other details.
import json
import keys
import server/scenarios
import ./firm { admin, approve, clone_for, fee_clients, new_proposal, path_of, write_section }
import ./main { with_server }
import ./samples { with_lists }

with scenarios
with Keys, KeyChecks = firm.test_keys()

test "a clone swaps each detail for the new client's, but not in a staff name" {
  with_server(() => {
    (northwind, harbour, _) = firm.three_clients()
    if each(false, true) {
      expect admin().patch("/staff/2", `{"has_left": true}`).contains("Priya Shah")
    }

    source = firm.bid(
      northwind,
      `Dear Priya, Priya Shah will lead Project Falcon for Northwind Building Society ("Northwind"). Priya Raman owns Falcon.`,
    )
    before = admin().get(source).body

    path = firm.cloned(source, harbour)
    expect firm.text_of(path)
      == `Dear Tom, Priya Shah will lead Project Tide for Harbour Health Trust ("Harbour"). Tom Okafor owns Project Tide.`
    has_left = admin().get("/staff").json_at("items.0.has_left") == "true"
    expect firm.flags(admin(), path).join("")
      == if has_left { "departed_staff Priya Shah" } else { "" }
    expect approve(admin(), path).json_at("accepted") == "[]"
    expect admin().get(source).body == before
  })
}

test "a detail that the new client lacks is a blank until a later clone, but an alias is its name" {
  with_server(() => {
    (northwind, _, globex) = firm.three_clients()
    path = firm.cloned(firm.bid(northwind, "Derek Hale speaks for Northwind"), globex)
    expect firm.flags(admin(), path) == ["blank [client sponsor]"]
    expect approve(admin(), path).status() == 409
    expect firm.approve_accepting(path, ["[client sponsor]"]).status() == 409

    firm.set_details(globex, ["sponsor: Ann Wu", "sponsor: Ms Wu"])
    expect firm.text_of(path) == "[client sponsor] speaks for Globex"
    again = firm.cloned(path, globex)
    expect firm.text_of(again) == "Ann Wu speaks for Globex"
      and firm.flags(admin(), again).is_empty()
  })
}

test "former details are swapped, and are never swapped in" {
  with_server(() => {
    (northwind, harbour, _) = firm.three_clients()
    change =
      json.object().put("contact", "Lee Park").put("details", firm.pairs(["sponsor: Mo Khan"]))
    expect admin().patch("/clients/{northwind}", change.finish()).status() == 200
    met = firm.bid(northwind, "Priya Raman and Lee Park met Derek Hale")
    expect firm.text_of(firm.cloned(met, harbour))
      == "Tom Okafor and Tom Okafor met [client sponsor]"
    expect firm.text_of(firm.cloned(firm.bid(harbour, "Ask Tom"), northwind))
      == "Ask [client first name]"

    firm.set_details(northwind, [], "former_details")
    path = firm.cloned(firm.bid(northwind, "Ask Derek Hale"), harbour)
    expect firm.text_of(path) == "Ask Derek Hale" and firm.flags(admin(), path).is_empty()
  })
}

// ## Details that aren't swapped

test "the previous client's contact is flagged if a line break keeps it from being swapped" {
  with_server(() => {
    (acme, globex) = fee_clients()
    source = new_proposal(admin(), acme)
    _ = write_section(admin(), source, "We met Jo\nBloggs.")

    path = path_of(clone_for(admin(), source, globex))
    expect firm.flags(admin(), path) == ["leftover_detail Jo\nBloggs"]
    expect approve(admin(), path).status() == 409
  })
}

// Each is found as the contact JP Lee or the address "140 Mill Road, Leeds". The second value is
// what it becomes, if it's swapped.
const detail_forms: List<(Str, Str?)> = [
  ("JP Lee", "Sam Roe"),
  ("JPLee", "Sam Roe"),
  ("J.P. Lee", none),
  ("JP\nLee", none),
  ("JP\tLee", none),
  ("JP** Lee", none),
  ("jp lee", none),
  ("jp.lee", none),
  ("jplee", none),
  ("140 MILL ROAD\nLEEDS", "900 Elm Street"),
  ("140 mill road, leeds", none),
]

test "a contact or an address that's found is either swapped or flagged, wherever it is" {
  with_server(() => {
    (acme, globex) = fee_clients()
    firm.set_reuse(acme, each("named", "none"))
    expect admin().patch("/clients/{acme}", `{"contact": "JP Lee"}`).status() == 200

    for (written, swapped) in detail_forms {
      source = new_proposal(admin(), acme, written)
      _ = write_section(admin(), source, written, heading: written)
      made = clone_for(admin(), source, globex)
      for field in ["title", "parts.0.heading", "parts.0.text"] {
        expect made.text_at(field) == (swapped else written)
      }

      due: List<Text> = if swapped is none {
        List.filled(3, "leftover_detail {written}")
      } else {
        []
      }

      expect firm.flags(admin(), path_of(made)) == due
      expect firm.flags(admin(), path_of(clone_for(admin(), source, acme))).is_empty()
    }
  })
}

// ## Which detail wins

test "the longest detail wins, and then the first listed, current before former" {
  expect with_lists("Red Kite, Red", ["a: Red"], ["b: Red Kite"]) == "B1, A1"
  expect with_lists("Red", ["c: Red", "a: Red"], ["b: Red"]) == "[client c]"
  expect with_lists("JP Lee", ["a: J.P. Lee", "b: JP Lee"]) == "A1"
  expect with_lists("red", ["a: Red", "b: red"]) == "B1"
}

test "so it does where two only overlap" {
  expect with_lists("Red Kite House", ["a: Red Kite", "b: Kite House"]) == "Red B1"
  expect with_lists("Red Kite Inn", ["a: Red Kite", "b: Kite Inn"]) == "A1 Inn"
  expect with_lists("Red Kite Inn", ["b: Kite Inn", "a: Red Kite"]) == "Red B1"
  expect with_lists("Red Kite. House", ["a: Red Kite", "b: Kite House"]) == "A1. House"
}

test "a longer detail that's left to be flagged isn't broken up by one that overlaps it" {
  expect with_lists("Al Kite 400k", ["a: Al Kite", "b: Kite 400"]) == "Al Kite 400k"
  expect with_lists("Al Kite 400", ["a: Al Kite", "b: Kite 400%"]) == "Al Kite 400"
}

test "only a detail that's labelled as an address is swapped with added punctuation" {
  expect with_lists("1 Oak Way\nLeeds", [], ["address: 1 Oak Way, Leeds"]) == "9 Elm St"
  expect with_lists("1 Oak\nWay, 1 Oak Way", ["a: 1 Oak Way", "address: 1 Oak Way"])
    == "9 Elm St, A1"
  expect with_lists("1 Oak Way\nLeeds", ["a: 1 Oak Way, Leeds", "b: Leeds"]) == "1 Oak Way\nLeeds"
}

test "an alias goes by its label if the new client has that, and a name never does" {
  expect with_lists("Acme, Acme Bank", ["a: Acme", "b: Acme Bank"]) == "A1, Globex"
  expect with_lists("Acme", ["c: Acme"], ["b: Acme"]) == "B1"
  expect with_lists("J.P. Acme, JP Acme", ["c: JP Acme"]) == "Globex, Globex"
  expect with_lists("J.P. Acme, JP Acme", ["a: JP Acme"]) == "Globex, A1"
}

test "a detail isn't swapped in another client's name" {
  expect with_lists("Falcon Air, Falcon", ["a: Falcon", "b: Falcon Air"]) == "Falcon Air, A1"
}
