import server/row_ids { Id }
import ./access { Clients }
import ./fields { Name }

fn client(
  id: Int,
  name: Name,
  aliases: List<Name> = [],
  contact: Name? = none,
  address: Name? = none,
) -> Client {
  Client {
    id: Id<Clients>(id),
    name,
    aliases,
    contact,
    address,
    reuse: :no_reuse,
    is_confirmed: true,
  }
}

fn plain_swap(previous: Client, new: Client, all: [Client]) -> Swap {
  between(Profile(previous), Profile(new), all)
}

fn acme() -> Client {
  client(1, "Acme Inc.", ["Acme", "Acme (UK)", "Target"], "Jo Bloggs", "1 Acme Way, Leeds")
}

fn swapped_to(new: Client, text: Str) -> Text {
  plain_swap(acme(), new, [acme(), new, client(3, "Acme Bank")]).apply(text)
}

fn swapped(text: Str) -> Text {
  swapped_to(client(2, "Globex", [], "Sam Roe", "9 Elm St"), text)
}

expect swapped("Dear Jo Bloggs, ACME's plan suits Acme (UK).")
  == "Dear Sam Roe, Globex's plan suits Globex."

expect swapped("To 1 Acme Way\nLeeds") == "To 9 Elm St"

expect swapped("Acme Inc. is big. We like Acme Inc. So do you.")
  == "Globex is big. We like Globex. So do you."

expect swapped_to(client(2, "Globex Ltd."), "We like Acme.") == "We like Globex Ltd."

test "what may not be the old client's name is left alone" {
  text = each("our target is jo@acme.com", "Acme Bank", "Acmeology", "Acme; Inc")
  expect swapped(text) == text
}

test "a name is swapped whole, whichever of its marks are left out" {
  (name, text) = each(
    ("Acme (U.K.)", "Acme (UK)"),
    ("Acme (U.K.)", "Acme (UK.)"),
    ("H.S.B.C.", "HSBC"),
    ("Grocers'", "Grocers’"),
    ("o'neill-lee", "o’neilllee"),
  )
  (previous, globex) = (client(1, name), client(2, "Globex"))
  expect plain_swap(previous, globex, [previous, globex]).apply("{text} is {text}.")
    == "Globex is Globex."
}

test "an alias in lower case is swapped, though the name is found there too" {
  (previous, globex) = (client(1, "E.ON Next", ["eon next"]), client(2, "Globex"))
  expect plain_swap(previous, globex, [previous, globex]).apply("For eon next") == "For Globex"
}

test "a possessive that could be another client's name is left to be flagged" {
  (mark, globex) = (client(1, "Mark"), client(2, "Globex"))
  expect plain_swap(mark, globex, [mark, globex, client(3, "Marks")]).apply("Mark's, Mark")
    == "Mark's, Globex"
}

test "a new name that has the old one in it is swapped once" {
  expect swapped_to(client(2, "Acme Foods"), "Acme and Acme Foods") == "Acme Foods and Acme Foods"
}

test "a detail that the new client lacks becomes a blank, which a later clone fills" {
  expect swapped_to(client(2, "Globex"), "Dear Jo Bloggs") == "Dear [client contact]"
  expect swapped("[client contact], [client address]") == "Sam Roe, 9 Elm St"
}

expect swapped_to(acme(), "Acme (UK) and Target") == "Acme (UK) and Target"

test "the text around a name is kept exactly" (before: Text, after: Text) {
  expect swapped("{before} for Acme to {after}")
    == "{swapped(before + " for")} Globex {swapped("to " + after)}"
}

// A name, and a way to write it that has left out or changed its brackets.
table Edged | registered: Str | bare: Str {
  plain     | "Red"           | "Red"
  bracketed | "(Red)"         | "Red"
  country   | "Red (UK)"      | "Red UK"
  numbered  | "[24]Red"       | "24 Red"
  exclaimed | "¡Red!"         | "Red"
  signed    | "@Red"          | "Red"
  priced    | "£ Red"         | "Red"
  plural    | "Reds'"         | "Reds"
  starred   | "*Red*"         | "Red"
}

test "a swap takes all of a name's own punctuation, and none of the text's" {
  (name, globex) = (each(Edged.all), client(2, "Globex"))
  previous = client(1, name.registered)
  to_globex = plain_swap(previous, globex, [previous, globex])
  for frame in ["#", "For # now", "(for #)", "(# is big)", "[for #]", "[# is big]", "#'s", "#, #"] {
    for written in [name.registered, name.bare] {
      expect to_globex.apply(frame.replace("#", written)) == frame.replace("#", "Globex")
    }
  }
}

test "a swap takes nothing else that's before a name" {
  (previous, globex) = (client(1, "(RED)"), client(2, "Globex"))
  expect plain_swap(previous, globex, [previous, globex]).apply("We thank (RED) today")
    == "We thank Globex today"
}

test "a sign between two names goes with just one of them" {
  (previous, globex) = (client(1, "*Red*"), client(2, "Globex"))
  expect plain_swap(previous, globex, [previous, globex]).apply("*Red*Red*") == "GlobexGlobex"
}
