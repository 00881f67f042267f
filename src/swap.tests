// Swapping the previous client's name. detail_swaps.tests has its details, signs.tests its own
// punctuation, and left_alone.tests what isn't swapped.
import ./clients { Client }
import ./samples { client, plain_carrier }

fn acme() -> Client {
  client(1, "Acme Inc.", :no_reuse, "Jo Bloggs", "1 Acme Way, Leeds", [
    "Acme", "Acme (UK)", "Target",
  ])
}

fn swapped_to(new: Client, text: Str) -> Text {
  plain_carrier(acme(), new, [client(3, "Acme Bank")]).swap.apply(text)
}

pub fn for_globex(text: Str) -> Text {
  swapped_to(client(2, "Globex", :no_reuse, "Sam Roe", "9 Elm St"), text)
}

expect for_globex("Dear Jo Bloggs, ACME's plan suits Acme (UK).")
  == "Dear Sam Roe, Globex's plan suits Globex."

expect for_globex("To 1 Acme Way\nLeeds") == "To 9 Elm St"

expect for_globex("Acme Inc. is big. We like Acme Inc. So do you.")
  == "Globex is big. We like Globex. So do you."

expect swapped_to(client(2, "Globex Ltd."), "We like Acme.") == "We like Globex Ltd."

test "a name is swapped whole, whichever of its marks are left out" {
  (name, text) = each(
    ("Acme (U.K.)", "Acme (UK)"),
    ("Acme (U.K.)", "Acme (UK.)"),
    ("H.S.B.C.", "HSBC"),
    ("Grocers'", "Grocers’"),
    ("o'neill-lee", "o’neilllee"),
  )
  (previous, globex) = (client(1, name), client(2, "Globex"))
  expect plain_carrier(previous, globex).swap.apply("{text} is {text}.") == "Globex is Globex."
}

test "a new name that has the old one in it is swapped once" {
  expect swapped_to(client(2, "Acme Foods"), "Acme and Acme Foods") == "Acme Foods and Acme Foods"
}

expect swapped_to(acme(), "Acme (UK) and Target") == "Acme (UK) and Target"

test "the text around a name is kept exactly" (before: Text, after: Text) {
  expect for_globex("{before} for Acme to {after}")
    == "{for_globex(before + " for")} Globex {for_globex("to " + after)}"
}

test "a detail that the new client lacks becomes a blank, which a later clone fills" {
  expect swapped_to(client(2, "Globex"), "Dear Jo Bloggs") == "Dear [client contact]"
  expect for_globex("[client contact], [client address]") == "Sam Roe, 9 Elm St"
}
