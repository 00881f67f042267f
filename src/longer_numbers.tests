// A name or a detail that's only a part of a number, or has lost its percent sign, isn't swapped.
import keys
import server/scenarios
import ./clients { Profile }
import ./companies { cloned_from, register_companies }
import ./firm { admin, approve, bid, cloned, discount_clients, flags, pairs, text_of }
import ./main { with_server }
import ./outcomes { Role, flagged, swapped }
import ./samples { carrier, client, with_lists }

with scenarios
with Keys, KeyChecks = firm.test_keys()

test "a detail inside a longer number is flagged, and isn't swapped" {
  with_server(() => {
    register_companies()
    path = cloned_from(
      :oscorp,
      :harbour,
      "Your 400 staff serve 1,400 shops, 400,000 customers and 400k users.",
    )
    expect text_of(path) == "Your 75 staff serve 1,400 shops, 400,000 customers and 400k users."
    expect flags(admin(), path) == ["leftover_detail 400"]
    expect approve(admin(), path).status() == 409
    expect firm.approve_accepting(path, ["400"]).status() == 200

    apart = cloned_from(:oscorp, :harbour, "You have 400. We have 20.")
    expect text_of(apart) == "You have 75. We have 20." and flags(admin(), apart).is_empty()
  })
}

test "so is one without its final percent sign" {
  with_server(() => {
    register_companies()
    path = cloned_from(:oscorp, :harbour, "A 15% discount, if you sign by 15 March.")
    expect text_of(path) == "A 10% discount, if you sign by 15 March."
    expect flags(admin(), path) == ["leftover_detail 15"]
  })
}

test "a percent sign has to be straight after its number, however the detail is registered" {
  with_server(() => {
    (acme, globex) = discount_clients()
    path = cloned(bid(acme, "Take 15% off, or 15 % off."), globex)
    expect text_of(path) == "Take 10% off, or 15 % off."
      and flags(admin(), path) == ["leftover_detail 15"]
  })
}

test "a name inside a longer number is blanked with it if that's a price, and is otherwise flagged" {
  with_server(() => {
    register_companies()
    fee = "Total fee 1.3M for 3M"
    expect text_of(cloned_from(:three_m, :harbour, fee, 1000)) == "Total fee [price] for Harbour"
    expect text_of(cloned_from(:three_m, :harbour, fee, 1000, is_standard: true))
      == "Total fee [price] for 3M"

    path = cloned_from(:three_m, :harbour, "We reach 1.3M users")
    expect text_of(path) == "We reach 1.3M users" and flags(admin(), path) == ["client_name 3M"]
  })
}

expect with_lists("15%, 15 staff", ["a: 15%", "b: 15"]) == "A1, B1 staff"

test "an alias that's also a detail needs its percent sign, and any other name doesn't" {
  (previous, globex) = (client(1, "Top 1%", aliases: ["100%"]), client(2, "Globex"))
  from = Profile(previous, pairs(["a: 100%"]))
  expect carrier(from, Profile(globex)).swap.apply("100%, 100 days, Top 1")
    == "Globex, 100 days, Globex"
}

// ## Each way to make a longer number

// What's before or after the digits 400, and whether it makes them part of a longer number.
const leads: List<(Str, Bool)> = [
  ("", false),
  ("9. ", false),
  ("9, ", false),
  ("9-", false),
  ("9 to ", false),
  ("9  ", false),
  ("9\t", false),
  ("No.", false),
  ("9,", true),
  ("9.", true),
  ("9 ", true),
  ("9\u{202f}", true),
  ("9’", true),
  ("9\u{200b}，", true),
  ("9,999,", true),
]

const tails: List<(Str, Bool)> = [
  ("", false),
  (". 9", false),
  (", 9", false),
  ("-9", false),
  (" 9", false),
  (" km", false),
  (" M&A", false),
  (",999", true),
  (".9", true),
  (" 999", true),
  ("'999", true),
  ("k", true),
  ("BN", true),
  (" million", true),
  ("-million", true),
  (",999 thousand million", true),
]

test "no swap changes part of a number, and what it leaves is flagged or blanked with the number" {
  (role, (lead, is_led)) = (each(Role.all), each(leads))
  for (tail, is_tailed) in tails {
    for (before, registered, after, is_inside) in [
      (lead, "400", tail, is_led or is_tailed),
      (lead, "400 Club", "", is_led),
      ("", "Club 400", tail, is_tailed),
    ] {
      text = "For {before}{registered}{after} now"
      expect (text, role.clone(registered, text))
        == (
          text,
          if is_inside {
            flagged(text)
          } else {
            swapped(text.replace(registered, role.counterpart))
          },
        )

      if is_inside {
        priced = role.clone(registered, text, price: 1000).text
        expect (text, priced.contains("400"), priced.contains(role.counterpart))
          == (text, false, false)
      }
    }
  }
}

test "a scale is only part of a number if it follows one" {
  role = each(Role.all)
  for (registered, before, after, is_inside) in [
    ("Million Club", "9 ", "", true),
    ("Million Club", "9 thousand ", "", true),
    ("Million Club", "A thousand ", "", false),
    ("3M", "", " million", true),
    ("H&M", "", " million", false),
    ("M&S", "9 ", "", false),
  ] {
    text = "{before}{registered}{after}"
    expect role.clone(registered, text)
      == if is_inside { flagged(text) } else { swapped("{before}{role.counterpart}{after}") }
  }
}

test "a detail that ends with a percent sign is only swapped along with it" {
  (role, figure) = (each(Role.contact, :address, :detail, :former), each("15", "2.5", "Top 1"))
  for sign in ["%", "％"] {
    for registered in ["{figure}{sign}", "{figure} {sign}"] {
      expect role.clone(registered, "By {figure}{sign}, or {figure}{sign}.")
        == swapped("By {role.counterpart}, or {role.counterpart}.")

      for after in ["", ".", " March", "th", " {sign}", "-20{sign}", " per cent"] {
        text = "By {figure}{after}"
        expect role.clone(registered, text) == flagged(text)
      }
    }
  }
}
