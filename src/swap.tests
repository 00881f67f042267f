import ./firm { pairs }
import ./samples { carrier, client }

fn plain_swap(previous: Client, new: Client, others: [Client] = []) -> Swap {
  samples.plain_carrier(previous, new, others).swap
}

fn acme() -> Client {
  client(1, "Acme Inc.", :no_reuse, "Jo Bloggs", "1 Acme Way, Leeds", [
    "Acme", "Acme (UK)", "Target",
  ])
}

fn swapped_to(new: Client, text: Str) -> Text {
  plain_swap(acme(), new, [client(3, "Acme Bank")]).apply(text)
}

fn swapped(text: Str) -> Text {
  swapped_to(client(2, "Globex", :no_reuse, "Sam Roe", "9 Elm St"), text)
}

expect swapped("Dear Jo Bloggs, ACME's plan suits Acme (UK).")
  == "Dear Sam Roe, Globex's plan suits Globex."

expect swapped("To 1 Acme Way\nLeeds") == "To 9 Elm St"

expect swapped("Acme Inc. is big. We like Acme Inc. So do you.")
  == "Globex is big. We like Globex. So do you."

expect swapped_to(client(2, "Globex Ltd."), "We like Acme.") == "We like Globex Ltd."

test "what may not be the old client's name is left alone" {
  text = each("our target is jo@acme.com", "Acme Bank", "Acmeology", "Acme; Inc")
  expect swapped(text) == text
}

test "a name is swapped whole, whichever of its marks are left out" {
  (name, text) = each(
    ("Acme (U.K.)", "Acme (UK)"),
    ("Acme (U.K.)", "Acme (UK.)"),
    ("H.S.B.C.", "HSBC"),
    ("Grocers'", "Grocers’"),
    ("o'neill-lee", "o’neilllee"),
  )
  (previous, globex) = (client(1, name), client(2, "Globex"))
  expect plain_swap(previous, globex).apply("{text} is {text}.") == "Globex is Globex."
}

test "an alias in lower case is swapped, though the name is found there too" {
  (previous, globex) = (client(1, "E.ON Next", aliases: ["eon next"]), client(2, "Globex"))
  expect plain_swap(previous, globex).apply("For eon next") == "For Globex"
}

test "a possessive that could be another client's name is left to be flagged" {
  (mark, globex) = (client(1, "Mark"), client(2, "Globex"))
  expect plain_swap(mark, globex, [client(3, "Marks")]).apply("Mark's, Mark") == "Mark's, Globex"
}

test "a new name that has the old one in it is swapped once" {
  expect swapped_to(client(2, "Acme Foods"), "Acme and Acme Foods") == "Acme Foods and Acme Foods"
}

test "a detail that the new client lacks becomes a blank, which a later clone fills" {
  expect swapped_to(client(2, "Globex"), "Dear Jo Bloggs") == "Dear [client contact]"
  expect swapped("[client contact], [client address]") == "Sam Roe, 9 Elm St"
}

expect swapped_to(acme(), "Acme (UK) and Target") == "Acme (UK) and Target"

test "the text around a name is kept exactly" (before: Text, after: Text) {
  expect swapped("{before} for Acme to {after}")
    == "{swapped(before + " for")} Globex {swapped("to " + after)}"
}

// A name, and a way to write it that has left out or changed its brackets.
table Edged | registered: Str | bare: Str {
  plain     | "Red"           | "Red"
  bracketed | "(Red)"         | "Red"
  country   | "Red (UK)"      | "Red UK"
  numbered  | "[24]Red"       | "24 Red"
  exclaimed | "¡Red!"         | "Red"
  signed    | "@Red"          | "Red"
  priced    | "£ Red"         | "Red"
  plural    | "Reds'"         | "Reds"
  starred   | "*Red*"         | "Red"
}

test "a swap takes all of a name's own punctuation, and none of the text's" {
  (name, globex) = (each(Edged.all), client(2, "Globex"))
  previous = client(1, name.registered)
  to_globex = plain_swap(previous, globex)
  for frame in ["#", "For # now", "(for #)", "(# is big)", "[for #]", "[# is big]", "#'s", "#, #"] {
    for written in [name.registered, name.bare] {
      expect to_globex.apply(frame.replace("#", written)) == frame.replace("#", "Globex")
    }
  }
}

test "a swap takes nothing else that's before a name" {
  (previous, globex) = (client(1, "(RED)"), client(2, "Globex"))
  expect plain_swap(previous, globex).apply("We thank (RED) today") == "We thank Globex today"
}

test "a sign between two names goes with just one of them" {
  (previous, globex) = (client(1, "*Red*"), client(2, "Globex"))
  expect plain_swap(previous, globex).apply("*Red*Red*") == "GlobexGlobex"
}

// ## Details

// Swaps a text for Globex, from an Acme Bank that has these details. Jo Roe and Al Acme are staff.
fn with_lists(text: Str, current: [Str], former: [Str] = []) -> Text {
  acme_bank = client(1, "Acme Bank", aliases: ["Acme", "J.P. Acme"])
  from = Profile(acme_bank, pairs(current), pairs(former))
  to = Profile(client(2, "Globex"), pairs(["a: A1", "b: B1", "a: A2", "address: 9 Elm St"]))
  carrier(from, to, [client(3, "Falcon Air")], staff: ["Jo Roe", "Al Acme"]).swap.apply(text)
}

test "the longest detail wins, and then the first listed, current before former" {
  expect with_lists("Red Kite, Red", ["a: Red"], ["b: Red Kite"]) == "B1, A1"
  expect with_lists("Red", ["c: Red", "a: Red"], ["b: Red"]) == "[client c]"
  expect with_lists("JP Lee", ["a: J.P. Lee", "b: JP Lee"]) == "A1"
  expect with_lists("red", ["a: Red", "b: red"]) == "B1"
}

test "so it does where two only overlap" {
  expect with_lists("Red Kite House", ["a: Red Kite", "b: Kite House"]) == "Red B1"
  expect with_lists("Red Kite Inn", ["a: Red Kite", "b: Kite Inn"]) == "A1 Inn"
  expect with_lists("Red Kite Inn", ["b: Kite Inn", "a: Red Kite"]) == "Red B1"
  expect with_lists("Red Kite. House", ["a: Red Kite", "b: Kite House"]) == "A1. House"
}

test "a longer detail that's left to be flagged isn't broken up by one that overlaps it" {
  expect with_lists("Al Kite 400k", ["a: Al Kite", "b: Kite 400"]) == "Al Kite 400k"
  expect with_lists("Al Kite 400", ["a: Al Kite", "b: Kite 400%"]) == "Al Kite 400"
}

expect with_lists("15%, 15 staff", ["a: 15%", "b: 15"]) == "A1, B1 staff"

test "an alias that's also a detail needs its percent sign, and any other name doesn't" {
  (previous, globex) = (client(1, "Top 1%", aliases: ["100%"]), client(2, "Globex"))
  from = Profile(previous, pairs(["a: 100%"]))
  expect carrier(from, Profile(globex)).swap.apply("100%, 100 days, Top 1")
    == "Globex, 100 days, Globex"
}

test "only a detail that's labelled as an address is swapped with added punctuation" {
  expect with_lists("1 Oak Way\nLeeds", [], ["address: 1 Oak Way, Leeds"]) == "9 Elm St"
  expect with_lists("1 Oak\nWay, 1 Oak Way", ["a: 1 Oak Way", "address: 1 Oak Way"])
    == "9 Elm St, A1"
  expect with_lists("1 Oak Way\nLeeds", ["a: 1 Oak Way, Leeds", "b: Leeds"]) == "1 Oak Way\nLeeds"
}

test "an alias goes by its label if the new client has that, and a name never does" {
  expect with_lists("Acme, Acme Bank", ["a: Acme", "b: Acme Bank"]) == "A1, Globex"
  expect with_lists("Acme", ["c: Acme"], ["b: Acme"]) == "B1"
  expect with_lists("J.P. Acme, JP Acme", ["c: JP Acme"]) == "Globex, Globex"
  expect with_lists("J.P. Acme, JP Acme", ["a: JP Acme"]) == "Globex, A1"
}

test "a detail isn't swapped in another client's name" {
  expect with_lists("Falcon Air, Falcon", ["a: Falcon", "b: Falcon Air"]) == "Falcon Air, A1"
}

test "a staff name only keeps a shorter name or detail, and only if it's unbroken" {
  expect with_lists("Jo Roe, Jo. Roe, Jo", ["a: Jo"]) == "Jo Roe, A1. Roe, A1"
  expect with_lists("Jo Roe", ["a: Jo Roe", "b: Jo"]) == "A1"
  expect with_lists("Al Acme, Al. Acme", []) == "Al Acme, Al. Globex"
  expect with_lists("Al Acme", ["a: Acme"]) == "Al Acme"
}

test "it also keeps one that only overlaps it, but not one that has all of it" {
  expect with_lists("Al Acme Bank", []) == "Al Acme Bank"
  expect with_lists("Dear Jo Roe", ["a: Dear Jo"]) == "Dear Jo Roe"
  expect with_lists("Dear Jo Roe", ["a: Dear Jo Roe"]) == "A1"
}

test "nothing is swapped inside a blank" {
  expect with_lists("£[price][client office], [client b], office", [
    "a: office", "a: price", "a: client b",
  ]) == "£[price][client office], B1, A1"
}
