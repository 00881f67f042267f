// Names in words that have an apostrophe, such as "Don't", "Don's" and "O'Neil".
import keys
import server/scenarios
import ./companies { Company, cloned_from, draft, register_companies }
import ./firm { admin, affected, approve, flags, text_of }
import ./main { with_server }
import ./outcomes { Outcome, Role, flagged, swapped }

with scenarios
with Keys, KeyChecks = firm.test_keys()

test "half of a contraction is neither swapped nor flagged" {
  with_server(() => {
    register_companies()
    for mark in ["'", "’"] {
      letter = "Dear Don, DON'T WAIT. Don't worry, Don's team is ready.".replace("'", mark)
      path = cloned_from(:oscorp, :harbour, letter)
      expect text_of(path)
        == "Dear Tom, DON'T WAIT. Don't worry, Tom's team is ready.".replace("'", mark)
      expect flags(admin(), path).is_empty()
    }

    portal = cloned_from(:t_mobile, :harbour, "Why T-Mobile's Portal Isn't Mobile Ready")
    expect text_of(portal) == "Why Harbour's Portal Isn't Mobile Ready"
    expect flags(admin(), portal).is_empty()
  })
}

test "any other name after a letter and an apostrophe is flagged, and isn't swapped" {
  with_server(() => {
    register_companies()
    path = cloned_from(:oscorp, :harbour, "Neil met Pat O'Neil.")
    expect text_of(path) == "Ann met Pat O'Neil."
      and flags(admin(), path) == ["leftover_detail Neil"]
  })
}

test "a contraction blocks no release, and a name beside an apostrophe still does" {
  with_server(() => {
    register_companies()
    clean = draft(:harbour, "We haven't seen why it isn't mobile-friendly. We'd link the sites.")
    named = ["Haven's staff", "Haven'll sign", "the 'Haven' bid", "l'offre d'Haven"].map(
      text => draft(:harbour, text)
    )
    expect flags(admin(), clean).is_empty()
    for company in Company.all {
      expect affected(company.id()).paths() == if company == :haven { named } else { [] }
    }

    expect approve(admin(), clean).status() == 200
    for path in named {
      expect flags(admin(), path) == ["client_name Haven"]
        and approve(admin(), path).status() == 409
    }
  })
}

// ## Each way to join two words with an apostrophe

table Stem | text: Str    | ends_with_n: Bool | ends_with_letter: Bool {
  small    | "Don"        | true              | true
  capitals | "DON"        | true              | true
  elided   | "Y'ain"      | true              | true
  other    | "Pat"        | false             | true
  accented | "Zoe\u{308}" | false             | true
  digit    | "A1"         | false             | false
}

// A mark, and whether it makes one word of what's on each side.
const marks: List<(Str, Bool)> = [
  ("'", true),
  ("’", true),
  ("‘", true),
  ("\u{200b}'\u{2060}", true),
  ("' ", false),
  (" '", false),
  ("-", false),
]

const short_endings: List<Str> = ["s", "d", "m", "ll", "re", "ve"]
const other_endings: List<Str> = ["t", "T", "S", "D", "Ll", "VE", "so", "ts", "Neil", "d'Arcy"]

test "a name that begins or ends at an apostrophe is found and swapped only as the rules allow" {
  (stem, role) = (each(Stem.all), each(Role.all))
  for (mark, is_one_word) in marks {
    for ending in short_endings + other_endings {
      word = "{stem.text}{mark}{ending}"
      text = "For {word} Club"
      is_negative = is_one_word and stem.ends_with_n and ending is "t" | "T"
      is_number = word.ends_with("1-m")  // That's a million.
      unseen = Outcome { text, is_flagged: false }

      from_stem = if is_negative {
        unseen
      } else if is_number {
        flagged(text)
      } else {
        swapped("For {role.counterpart}{mark}{ending} Club")
      }

      from_ending = if is_negative or (is_one_word and short_endings.has(ending)) {
        unseen
      } else if is_number or (is_one_word and stem.ends_with_letter) {
        flagged(text)
      } else {
        swapped("For {stem.text}{mark}{role.counterpart}")
      }

      expect (text, role.clone(stem.text, text)) == (text, from_stem)
      expect (text, role.clone("{ending} Club", text)) == (text, from_ending)
      expect (text, role.clone("{word} Club", text)) == (text, swapped("For {role.counterpart}"))
    }
  }
}

test "no part of a word that ends in n't is found, however many apostrophes it has" {
  (text, registered) = each(("Y'ain't", "Y"), ("Y'ain't", "Ain't"), ("Don't've", "Don"))
  expect each(Role.all).clone(registered, text) == Outcome { text, is_flagged: false }
}

// README.md gives this as a known limit.
test "a word that only has n't inside it isn't a contraction" {
  expect Role.detail.clone("Don", "Don'ts") == swapped("Tide'ts")
}
