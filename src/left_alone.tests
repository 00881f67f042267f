// What a clone leaves as it is, to be flagged. longer_numbers.tests and contractions.tests have the
// names that are parts of numbers and words.
import keys
import server/scenarios
import ./clients { Profile }
import ./companies { Company, register_companies }
import ./firm { admin, approve, bid, cloned, flags, text_of }
import ./main { with_server }
import ./outcomes { clone_from, flagged, swapped }
import ./samples { client, plain_carrier, with_lists }
import ./swap

with scenarios
with Keys, KeyChecks = firm.test_keys()

// ## Lower case, added punctuation and other clients' names

test "what may not be the old client's name is left alone" {
  text = each("our target is jo@acme.com", "Acme Bank", "Acmeology", "Acme; Inc")
  expect swap.for_globex(text) == text
}

test "an alias in lower case is swapped, though the name is found there too" {
  (previous, globex) = (client(1, "E.ON Next", aliases: ["eon next"]), client(2, "Globex"))
  expect plain_carrier(previous, globex).swap.apply("For eon next") == "For Globex"
}

test "a possessive that could be another client's name is left to be flagged" {
  (mark, globex) = (client(1, "Mark"), client(2, "Globex"))
  expect plain_carrier(mark, globex, [client(3, "Marks")]).swap.apply("Mark's, Mark")
    == "Mark's, Globex"
}

// ## Staff names

test "a client's name in a staff name is flagged, and isn't swapped" {
  with_server(() => {
    register_companies()
    emma = firm.hire("Emma Ford")
    source = bid(Company.ford.id(), "Emma Ford will lead for Ford.")
    path = cloned(source, Company.harbour.id())
    expect text_of(path) == "Emma Ford will lead for Harbour."
    expect flags(admin(), path) == ["client_name Ford"] and approve(admin(), path).status() == 409

    firm.set_reuse(Company.ford.id(), "named")
    expect flags(admin(), path) == ["leftover_name Ford"] and approve(admin(), path).status() == 200

    firm.dismiss(emma)
    later = cloned(source, Company.harbour.id())
    expect text_of(later) == "Emma Ford will lead for Harbour."
    expect flags(admin(), later) == ["departed_staff Emma Ford", "leftover_name Ford"]
  })
}

test "a staff name only keeps a shorter name or detail, and only if it's unbroken" {
  expect with_lists("Jo Roe, Jo. Roe, Jo", ["a: Jo"]) == "Jo Roe, A1. Roe, A1"
  expect with_lists("Jo Roe", ["a: Jo Roe", "b: Jo"]) == "A1"
  expect with_lists("Al Acme, Al. Acme", []) == "Al Acme, Al. Globex"
  expect with_lists("Al Acme", ["a: Acme"]) == "Al Acme"
}

test "it also keeps one that only overlaps it, but not one that has all of it" {
  expect with_lists("Al Acme Bank", []) == "Al Acme Bank"
  expect with_lists("Dear Jo Roe", ["a: Dear Jo"]) == "Dear Jo Roe"
  expect with_lists("Dear Jo Roe", ["a: Dear Jo Roe"]) == "A1"
}

// ## Blanks

test "nothing is swapped inside a blank" {
  expect with_lists("£[price][client office], [client b], office", [
    "a: office", "a: price", "a: client b",
  ]) == "£[price][client office], B1, A1"
}

// ## Two names that touch

test "a swap doesn't join its neighbour into a word that a review can't find" {
  (text, cloned) = each(
    ("O'Neil3M", "O'Neil3M"),
    ("O'Neil\u{200b}3M", "O'Neil\u{200b}3M"),
    ("O'Neil3M400", "O'Neil3M400"),
    ("O'Neil東芝", "O'Neil東芝"),
    ("400A1Studio 360k", "400A1Studio 360k"),
    ("15%Studio 360k", "15%Studio 360k"),
    ("O'Neil/3M, Team3M, Neil3M", "O'Neil/Globex, TeamGlobex, GlobexGlobex"),
  )
  previous = client(1, "Neil", aliases: ["3M", "A1", "400", "15%", "東芝", "Studio 360"])
  expect clone_from(Profile(previous), text) == flagged(cloned)
}

// README.md gives this as a known limit.
test "it does join one that's only left for being in lower case" {
  expect clone_from(Profile(client(1, "Ford", aliases: ["3M"])), "ford3M") == swapped("fordGlobex")
}
