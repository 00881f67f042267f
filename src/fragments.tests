// Builds numbers and words from pieces, and registers some of the pieces as a name or a detail. The
// pieces say what a clone has to do, so nothing here reads prose.
import ./clients { Client, Profile }
import ./content { Part }
import ./details { Detail }
import ./fields { Name, Price }
import ./leftovers { Watch }
import ./samples { carrier, client }

// What the previous client has registered some words as, and what Globex has in their place.
table Role | counterpart: Str {
  name     | "Globex"
  alias    | "Globex"
  contact  | "Jo Roe"
  address  | "Oak Way"
  detail   | "Tide"
  former   | "Tide"
}

fn Role.profile(self, registered: Name) -> Profile {
  (acme, listed) = (client(1, "Acme"), Detail { label: "note", text: registered })
  match self {
    :name => Profile(client(1, registered))
    :alias => Profile(client(1, "Acme", aliases: [registered]))
    :contact => Profile(client(1, "Acme", contact: registered))
    :address => Profile(client(1, "Acme", address: registered))
    :detail => Profile(acme, [listed])
    :former => Profile(acme, [], [listed])
  }
}

// `is_flagged` is about the previous client's names and details, and not about blanks.
data Outcome { text: Text, is_flagged: Bool }

fn swapped(text: Str) -> Outcome { Outcome { text, is_flagged: false } }

fn flagged(text: Str) -> Outcome { Outcome { text, is_flagged: true } }

fn Role.clone(self, registered: Name, text: Str, price: Price? = none) -> Outcome {
  clone_from(@profile(registered), text, price)
}

// Clones a section for Globex, and reviews the clone.
fn clone_from(from: Profile, text: Str, price: Price? = none) -> Outcome {
  globex = client(2, "Globex", contact: "Jo Roe", address: "Oak Way")
  to = Profile(globex, [Detail { label: "note", text: "Tide" }])
  section = Part { kind: :section(false, price, false), heading: "Offer", text }
  carried = carrier(from, to).carry(section)?.text else panic("a section is carried")

  directory = samples.directory([from.client.value, globex])
  flags = directory.flags(globex.id, carried, [])
    + Watch([from], to, samples.staff_named([])).flags(directory.client_names, carried, [])
  Outcome { text: carried, is_flagged: flags.any(flag => flag.client_id is not none) }
}

// ## Numbers

// What's before or after the digits 400, and whether it makes them part of a longer number.
const leads: List<(Str, Bool)> = [
  ("", false),
  ("9. ", false),
  ("9, ", false),
  ("9-", false),
  ("9 to ", false),
  ("9  ", false),
  ("9\t", false),
  ("No.", false),
  ("9,", true),
  ("9.", true),
  ("9 ", true),
  ("9\u{202f}", true),
  ("9’", true),
  ("9\u{200b}，", true),
  ("9,999,", true),
]

const tails: List<(Str, Bool)> = [
  ("", false),
  (". 9", false),
  (", 9", false),
  ("-9", false),
  (" 9", false),
  (" km", false),
  (" M&A", false),
  (",999", true),
  (".9", true),
  (" 999", true),
  ("'999", true),
  ("k", true),
  ("BN", true),
  (" million", true),
  ("-million", true),
  (",999 thousand million", true),
]

test "no swap changes part of a number, and what it leaves is flagged or blanked with the number" {
  (role, (lead, is_led)) = (each(Role.all), each(leads))
  for (tail, is_tailed) in tails {
    for (before, registered, after, is_inside) in [
      (lead, "400", tail, is_led or is_tailed),
      (lead, "400 Club", "", is_led),
      ("", "Club 400", tail, is_tailed),
    ] {
      text = "For {before}{registered}{after} now"
      expect (text, role.clone(registered, text))
        == (
          text,
          if is_inside {
            flagged(text)
          } else {
            swapped(text.replace(registered, role.counterpart))
          },
        )

      if is_inside {
        priced = role.clone(registered, text, price: 1000).text
        expect (text, priced.contains("400"), priced.contains(role.counterpart))
          == (text, false, false)
      }
    }
  }
}

test "a scale is only part of a number if it follows one" {
  role = each(Role.all)
  for (registered, before, after, is_inside) in [
    ("Million Club", "9 ", "", true),
    ("Million Club", "9 thousand ", "", true),
    ("Million Club", "A thousand ", "", false),
    ("3M", "", " million", true),
    ("H&M", "", " million", false),
    ("M&S", "9 ", "", false),
  ] {
    text = "{before}{registered}{after}"
    expect role.clone(registered, text)
      == if is_inside { flagged(text) } else { swapped("{before}{role.counterpart}{after}") }
  }
}

test "a detail that ends with a percent sign is only swapped along with it" {
  (role, figure) = (each(Role.contact, :address, :detail, :former), each("15", "2.5", "Top 1"))
  for sign in ["%", "％"] {
    for registered in ["{figure}{sign}", "{figure} {sign}"] {
      expect role.clone(registered, "By {figure}{sign}, or {figure}{sign}.")
        == swapped("By {role.counterpart}, or {role.counterpart}.")

      for after in ["", ".", " March", "th", " {sign}", "-20{sign}", " per cent"] {
        text = "By {figure}{after}"
        expect role.clone(registered, text) == flagged(text)
      }
    }
  }
}

// ## Words with an apostrophe

table Stem | text: Str    | ends_with_n: Bool | ends_with_letter: Bool {
  small    | "Don"        | true              | true
  capitals | "DON"        | true              | true
  elided   | "Y'ain"      | true              | true
  other    | "Pat"        | false             | true
  accented | "Zoe\u{308}" | false             | true
  digit    | "A1"         | false             | false
}

// A mark, and whether it makes one word of what's on each side.
const marks: List<(Str, Bool)> = [
  ("'", true),
  ("’", true),
  ("‘", true),
  ("\u{200b}'\u{2060}", true),
  ("' ", false),
  (" '", false),
  ("-", false),
]

const short_endings: List<Str> = ["s", "d", "m", "ll", "re", "ve"]
const other_endings: List<Str> = ["t", "T", "S", "D", "Ll", "VE", "so", "ts", "Neil", "d'Arcy"]

test "a name that begins or ends at an apostrophe is found and swapped only as the rules allow" {
  (stem, role) = (each(Stem.all), each(Role.all))
  for (mark, is_one_word) in marks {
    for ending in short_endings + other_endings {
      word = "{stem.text}{mark}{ending}"
      text = "For {word} Club"
      is_negative = is_one_word and stem.ends_with_n and ending is "t" | "T"
      is_number = word.ends_with("1-m")  // That's a million.
      unseen = Outcome { text, is_flagged: false }

      from_stem = if is_negative {
        unseen
      } else if is_number {
        flagged(text)
      } else {
        swapped("For {role.counterpart}{mark}{ending} Club")
      }

      from_ending = if is_negative or (is_one_word and short_endings.has(ending)) {
        unseen
      } else if is_number or (is_one_word and stem.ends_with_letter) {
        flagged(text)
      } else {
        swapped("For {stem.text}{mark}{role.counterpart}")
      }

      expect (text, role.clone(stem.text, text)) == (text, from_stem)
      expect (text, role.clone("{ending} Club", text)) == (text, from_ending)
      expect (text, role.clone("{word} Club", text)) == (text, swapped("For {role.counterpart}"))
    }
  }
}

test "no part of a word that ends in n't is found, however many apostrophes it has" {
  (text, registered) = each(("Y'ain't", "Y"), ("Y'ain't", "Ain't"), ("Don't've", "Don"))
  expect each(Role.all).clone(registered, text) == Outcome { text, is_flagged: false }
}

// ## Initials with an ampersand

table Initial | capital: Str | small: Str {
  h           | "H"          | "h"
  a           | "A"          | "a"
  d           | "D"          | "d"
  accented    | "E\u{301}"   | "é"
  wide        | "Ｓ"         | "ｓ"
  cyrillic    | "Ж"          | "ж"
}

// What's between two initials in a name, and in a text that runs them together.
table Link | own: Str | run: Str {
  sign     | "&"      | "and"
  spaced   | " & "    | "AND"
  wide     | "＆"     | "And"
  spelled  | " and "  | "\u{ad}and"
  dotted   | ".&."    | "and"
  stop     | "."      | ""
}

// Each initial comes with whether the text has it as a capital, and the link before it.
type Initials = List<(Initial, Bool, Link)> where 2 <= it.size <= 4

test "initials are found run together just where each is a capital, and apart in any case" (
  cases: [Initials; 20],
  role: Role,
) {
  for initials in cases {
    var name = "", apart = "", run = ""
    for at, (initial, is_capital, link) in initials {
      if at > 0 {
        name.add(link.own)
        apart.add(link.own)
        run.add(link.run)
      }

      letter = if is_capital { initial.capital } else { initial.small }
      name.add(initial.capital)
      apart.add(letter)
      run.add(letter)
    }

    found = swapped(role.counterpart)
    unseen = Outcome { text: run, is_flagged: false }
    expect (name, run, role.clone(name, run))
      == (name, run, if initials.all(each => each.1) { found } else { unseen })
    expect (name, apart, role.clone(name, apart))
      == (name, apart, if initials.any(each => each.1) { found } else { flagged(apart) })
  }
}

test "a name with a longer word or a digit is still found run together in any case" {
  (name, text) = each(("AT&T", "atandt"), ("B&Q Ltd", "bandqltd"), ("B&2", "band2"))
  expect each(Role.all).clone(name, text) == flagged(text)
}

// ## Two that touch

test "a swap doesn't join its neighbour into a word that a review can't find" {
  (text, cloned) = each(
    ("O'Neil3M", "O'Neil3M"),
    ("O'Neil\u{200b}3M", "O'Neil\u{200b}3M"),
    ("O'Neil3M400", "O'Neil3M400"),
    ("O'Neil東芝", "O'Neil東芝"),
    ("400A1Studio 360k", "400A1Studio 360k"),
    ("15%Studio 360k", "15%Studio 360k"),
    ("O'Neil/3M, Team3M, Neil3M", "O'Neil/Globex, TeamGlobex, GlobexGlobex"),
  )
  previous = client(1, "Neil", aliases: ["3M", "A1", "400", "15%", "東芝", "Studio 360"])
  expect clone_from(Profile(previous), text) == flagged(cloned)
}
