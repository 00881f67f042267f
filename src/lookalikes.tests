// Scenes in which a piece of a text only looks like a name, a detail or a price's scale.
import keys
import server/scenarios
import ./companies { Company, cloned_from, draft, register_companies }
import ./firm { admin, affected, approve, bid, cloned, flags, text_of }
import ./main { with_server }

with scenarios
with Keys, KeyChecks = firm.test_keys()

// ## Longer numbers

test "a detail inside a longer number is flagged, and isn't swapped" {
  with_server(() => {
    register_companies()
    path = cloned_from(
      :oscorp,
      :harbour,
      "Your 400 staff serve 1,400 shops, 400,000 customers and 400k users.",
    )
    expect text_of(path) == "Your 75 staff serve 1,400 shops, 400,000 customers and 400k users."
    expect flags(admin(), path) == ["leftover_detail 400"]
    expect approve(admin(), path).status() == 409
    expect firm.approve_accepting(path, ["400"]).status() == 200

    apart = cloned_from(:oscorp, :harbour, "You have 400. We have 20.")
    expect text_of(apart) == "You have 75. We have 20." and flags(admin(), apart).is_empty()
  })
}

test "so is one without its final percent sign" {
  with_server(() => {
    register_companies()
    path = cloned_from(:oscorp, :harbour, "A 15% discount, if you sign by 15 March.")
    expect text_of(path) == "A 10% discount, if you sign by 15 March."
    expect flags(admin(), path) == ["leftover_detail 15"]
  })
}

test "a name inside a longer number is blanked with it if that's a price, and is otherwise flagged" {
  with_server(() => {
    register_companies()
    fee = "Total fee 1.3M for 3M"
    expect text_of(cloned_from(:three_m, :harbour, fee, 1000)) == "Total fee [price] for Harbour"
    expect text_of(cloned_from(:three_m, :harbour, fee, 1000, is_standard: true))
      == "Total fee [price] for 3M"

    path = cloned_from(:three_m, :harbour, "We reach 1.3M users")
    expect text_of(path) == "We reach 1.3M users" and flags(admin(), path) == ["client_name 3M"]
  })
}

// ## Words with an apostrophe

test "half of a contraction is neither swapped nor flagged" {
  with_server(() => {
    register_companies()
    for mark in ["'", "’"] {
      letter = "Dear Don, DON'T WAIT. Don't worry, Don's team is ready.".replace("'", mark)
      path = cloned_from(:oscorp, :harbour, letter)
      expect text_of(path)
        == "Dear Tom, DON'T WAIT. Don't worry, Tom's team is ready.".replace("'", mark)
      expect flags(admin(), path).is_empty()
    }

    portal = cloned_from(:t_mobile, :harbour, "Why T-Mobile's Portal Isn't Mobile Ready")
    expect text_of(portal) == "Why Harbour's Portal Isn't Mobile Ready"
    expect flags(admin(), portal).is_empty()
  })
}

test "any other name after a letter and an apostrophe is flagged, and isn't swapped" {
  with_server(() => {
    register_companies()
    path = cloned_from(:oscorp, :harbour, "Neil met Pat O'Neil.")
    expect text_of(path) == "Ann met Pat O'Neil."
      and flags(admin(), path) == ["leftover_detail Neil"]
  })
}

test "a contraction blocks no release, and a name beside an apostrophe still does" {
  with_server(() => {
    register_companies()
    clean = draft(:harbour, "We haven't seen why it isn't mobile-friendly. We'd link the sites.")
    named = ["Haven's staff", "Haven'll sign", "the 'Haven' bid", "l'offre d'Haven"].map(
      text => draft(:harbour, text)
    )
    expect flags(admin(), clean).is_empty()
    for company in Company.all {
      expect affected(company.id()).paths() == if company == :haven { named } else { [] }
    }

    expect approve(admin(), clean).status() == 200
    for path in named {
      expect flags(admin(), path) == ["client_name Haven"]
        and approve(admin(), path).status() == 409
    }
  })
}

// ## Staff names

test "a client's name in a staff name is flagged, and isn't swapped" {
  with_server(() => {
    register_companies()
    emma = firm.hire("Emma Ford")
    source = bid(Company.ford.id(), "Emma Ford will lead for Ford.")
    path = cloned(source, Company.harbour.id())
    expect text_of(path) == "Emma Ford will lead for Harbour."
    expect flags(admin(), path) == ["client_name Ford"] and approve(admin(), path).status() == 409

    firm.set_reuse(Company.ford.id(), "named")
    expect flags(admin(), path) == ["leftover_name Ford"] and approve(admin(), path).status() == 200

    firm.dismiss(emma)
    later = cloned(source, Company.harbour.id())
    expect text_of(later) == "Emma Ford will lead for Harbour."
    expect flags(admin(), later) == ["departed_staff Emma Ford", "leftover_name Ford"]
  })
}

// ## A capital after a price

test "a price's blank leaves the next word's first letter" {
  with_server(() => {
    register_companies()
    for is_standard in [false, true] {
      expect text_of(
        cloned_from(:oscorp, :harbour, "A £40,000 M&A review.", is_standard: is_standard)
      ) == "A £[price] M&A review."
    }

    expect text_of(cloned_from(:oscorp, :harbour, "Day rates: £900 K. Patel, £800 M. Jones"))
      == "Day rates: £[price] K. Patel, £[price] M. Jones"
    expect text_of(cloned_from(:m_and_s, :harbour, "We will run the £2m M&S programme."))
      == "We will run the £[price] Harbour programme."
  })
}

test "a capital that's left is still a scale, unless an ampersand and a letter follow it" {
  with_server(() => {
    register_companies()
    expect text_of(cloned_from(:oscorp, :harbour, "Pay £5 M, £40 k, £7M or 48 K EUR."))
      == "Pay £[price] M, £[price], £[price] or [price] EUR."
    expect text_of(cloned_from(:oscorp, :harbour, "About 48 K a year", 1000))
      == "About [price] K a year"

    deals = cloned_from(:oscorp, :harbour, "We have advised on 12 M&A deals.", 1000)
    expect text_of(deals) == "We have advised on 12 M&A deals." and flags(admin(), deals).is_empty()
  })
}

// ## Initials with an ampersand

test "initials aren't found in an ordinary word" {
  with_server(() => {
    register_companies()
    path = cloned_from(:h_and_s, :harbour, "Hands-on training for H&S.")
    expect text_of(path) == "Hands-on training for Harbour." and flags(admin(), path).is_empty()

    clean = draft(:harbour, "We will review salary bands.")
    expect flags(admin(), clean).is_empty() and approve(admin(), clean).status() == 200

    for text in ["B & S", "B and S", "BandS", "BANDS"] {
      named = draft(:harbour, text)
      expect flags(admin(), named) == ["client_name {text}"]
      expect admin().get("{named}/flags").int_at("flags.0.client_id") == Company.b_and_s.id()
    }
  })
}
