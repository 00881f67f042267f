// Amounts that are beside a currency.
import keys
import server/scenarios
import ./companies { cloned_from, register_companies }
import ./firm {
  admin, bid, clone_for, cloned, column, discount_clients, fee_clients, flags, new_proposal,
  text_of, write_section,
}
import ./main { with_server }

with scenarios
with Keys, KeyChecks = firm.test_keys()

test "an amount beside a currency is blanked" {
  (written, blanked) = each(
    ("Our fee is $40,000.", "Our fee is $[price]."),
    ("£1,250.50 a day", "£[price] a day"),
    ("40\u{a0}000,00 € net", "[price] € net"),
    ("USD1.2m or CHF 80'000", "USD[price] or CHF [price]"),
    ("2 million euros", "[price] euros"),
    ("€40k–50k, or $40 to 50 thousand", "€[price], or $[price]"),
    ("Phase 2 $500", "Phase 2 $[price]"),
    ("Phase 2 USD 500", "Phase [price] USD [price]"),
    ("**900** EUR, $.99, a 500-dollar fee", "**[price]** EUR, $.[price], a [price]-dollar fee"),
    ("500万円", "[price]円"),
  )
  expect blank_out(written) == blanked
}

test "other numbers are left alone" {
  text =
    each("12 weeks from 2027-03-01, for 1,200 staff (40%)", "Paid in euros. 12 weeks.", "$", "")
  expect blank_out(text) == text
}

test "no digit of a price is left, whatever is around it" (before: Text, after: Text) {
  if (before + after).contains("7") { return }
  price = each("$7,777.77", "77 777 EUR", "GBP 7.7m")
  expect not blank_out("{before} {price} {after}").contains("7")
}

test "two amounts that each have their own currency are both blanked, however they're laid out" {
  layouts: List<Str> = ["€#", "€ #", "#€", "# €", "$#", "#$", "EUR #", "# EUR"]
  for first in layouts {
    for second in layouts {
      for border in [" ", "/", " / ", " (", ", ", " | ", "\t", "\n", " or ", "-", " – "] {
        text = first.replace("#", "95") + border + second.replace("#", "80")
        expect (text, blank_out(text).bytes.count(byte => byte.is_digit())) == (text, 0)
      }
    }
  }
}

test "a price before its sign stays behind, though the next one has that sign in front" {
  with_server(() => {
    (acme, globex) = fee_clients()
    source = new_proposal(admin(), acme)
    _ = write_section(admin(), source, "An hour is 95€ (€80 for juniors).")
    expect column(clone_for(admin(), source, globex), "parts", "text")
      == ["An hour is [price]€ (€[price] for juniors)."]
  })
}

// ## Other forms of the same marks

test "a price stays behind when a word processor has restyled its hyphen" {
  with_server(() => {
    (acme, globex) = fee_clients()
    source = new_proposal(admin(), acme)
    _ = write_section(admin(), source, "A day is £400\u{2011}500.")
    _ = write_section(admin(), source, "There's a 95\u{2010}dollar fee.")
    expect column(clone_for(admin(), source, globex), "parts", "text")
      == ["A day is £[price].", "There's a [price]\u{2010}dollar fee."]
  })
}

// The forms of "-", ",", ".", ":" and a space, and what can't be seen on each side of every mark.
table Typing | marks: Str            | hidden: Str {
  word       | "\u{2010},.:\u{a0}"   | ""
  unbroken   | "\u{2011},.:\u{202f}" | "\u{2060}"
  figures    | "\u{2012},.:\u{2007}" | ""
  minus      | "\u{2212},.:\u{2009}" | ""
  full_width | "－，．：\u{3000}"    | ""
  arabic     | "-\u{66c}\u{66b}: "   | "\u{200f}"
  pasted     | "-,.: "               | "\u{200b}"
}

fn Typing.applied_to(self, text: Str) -> Text {
  var typed = ""
  for c in text.chars {
    form = "-,.: ".char_list().find(c).map(at => @marks.char_list()[at]) else c
    is_mark = "-,.: *'$".chars.has(c)
    typed.add(if is_mark { "{@hidden}{form}{@hidden}" } else { "{form}" })
  }

  typed
}

table Token | text: Str {
  small     | "12"
  large     | "950"
  sign      | "$"
  code      | "EUR"
  scale     | "k"
  to        | " to "
  hyphen    | "-"
  dash      | " - "
  comma     | ","
  point     | "."
  colon     | ":"
  space     | " "
  asterisk  | "*"
  quote     | "'"
}

type Tokens = List<Token> where it.size <= 8

// Returns the words that each rule leaves, and whether it's a text about fees.
fn verdict(text: Str) -> (List<Text>, List<Text>, Bool) {
  (words.keys(blank_out(text)), words.keys(blank_out_fees(text, [])), has_lone_currency(text, []))
}

test "the form of a mark, or an invisible character, never changes what's blanked" (
  texts: [Tokens; 20],
  typing: Typing,
) {
  for tokens in texts {
    text = tokens.map(token => token.text).join("")
    expect verdict(typing.applied_to(text)) == verdict(text)
  }
}

test "nor whether a name's digits go on from a number" {
  text = each(Typing.all).applied_to(each("1.3M", "1,3M"))
  expect follows_comma_or_point(text, text.size - 2)
}

// ## A letter after a number

test "a price's blank leaves the next word's first letter" {
  with_server(() => {
    register_companies()
    for is_standard in [false, true] {
      expect text_of(
        cloned_from(:oscorp, :harbour, "A £40,000 M&A review.", is_standard: is_standard)
      ) == "A £[price] M&A review."
    }

    expect text_of(cloned_from(:oscorp, :harbour, "Day rates: £900 K. Patel, £800 M. Jones"))
      == "Day rates: £[price] K. Patel, £[price] M. Jones"
    expect text_of(cloned_from(:m_and_s, :harbour, "We will run the £2m M&S programme."))
      == "We will run the £[price] Harbour programme."
  })
}

test "a capital that's left counts as a word, so the contact that it begins is swapped" {
  with_server(() => {
    (acme, globex) = discount_clients()
    path = cloned(bid(acme, "Day rate: £900 K. Patel"), globex)
    expect text_of(path) == "Day rate: £[price] Sam Roe"
      and flags(admin(), path) == ["blank [price]"]
  })
}

test "a capital that's left is still a scale, unless an ampersand and a letter follow it" {
  with_server(() => {
    register_companies()
    expect text_of(cloned_from(:oscorp, :harbour, "Pay £5 M, £40 k, £7M or 48 K EUR."))
      == "Pay £[price] M, £[price], £[price] or [price] EUR."
    expect text_of(cloned_from(:oscorp, :harbour, "About 48 K a year", 1000))
      == "About [price] K a year"

    deals = cloned_from(:oscorp, :harbour, "We have advised on 12 M&A deals.", 1000)
    expect text_of(deals) == "We have advised on 12 M&A deals." and flags(admin(), deals).is_empty()
  })
}

// What's straight after the letter.
table Sequel | text: Str     | is_currency: Bool | is_and_letter: Bool {
  nothing    | ""            | false             | false
  word       | " a year"     | false             | false
  surname    | ". Patel"     | false             | false
  hyphened   | "-Mart"       | false             | false
  road       | "25 works"    | false             | false
  and_letter | "&A deals"    | false             | true
  and_small  | "&e"          | false             | true
  and_wide   | "＆\u{200b}É" | false             | true
  and_spaced | " & Co"       | false             | false
  and_space  | "& Co"        | false             | false
  and_digit  | "&5"          | false             | false
  and_and    | "&&A"         | false             | false
  and_word   | " and Co"     | false             | false
  code       | " EUR"        | true              | false
  sign       | "€"           | true              | false
}

test "a blank takes a letter only if it's the number's scale, and couldn't begin the next word" {
  (sign, number, is_large) = each(
    ("", "12", false),
    ("", "40,000", true),
    ("", "2bn", true),
    ("£", "12", false),
    ("£", "2 million", true),
  )

  for gap in ["", " ", "\u{a0}", "  ", "** "] {
    for (letter, is_capital) in [
      ("K", true),
      ("M", true),
      ("Ｍ", true),
      ("J", true),
      ("k", false),
    ] {
      if gap.is_empty() and not number.bytes[number.size - 1].is_digit() { continue }
      for sequel in Sequel.all {
        may_begin_word = is_capital and not gap.is_empty() and not sequel.is_currency
        is_scale = letter != "J" and not (may_begin_word and sequel.is_and_letter)
        text = "{sign}{number}{gap}{letter}{sequel.text}"
        left = if is_scale and not may_begin_word { "" } else { "{gap}{letter}" }
        blanked = "{sign}[price]{left}{sequel.text}"

        is_money = sign == "£" or (is_scale and sequel.is_currency)
        expect (text, blank_out(text)) == (text, if is_money { blanked } else { text })
        expect (text, blank_out_fees(text, []))
          == (text, if is_money or is_large or is_scale { blanked } else { text })
      }
    }
  }
}

expect blank_out("£900 M K Patel, £5 M £6") == "£[price] M K Patel, £[price] £[price]"
