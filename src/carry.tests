// Draws sections and titles as rows of cells. Each cell knows what a clone has to make of it, so
// nothing here reads prose, or shares a mistake with the code that does.
import ./clients { Client, Profile }
import ./fields { Price }
import ./firm
import ./samples { carrier, client, plain_carrier }

fn acme_to(is_same_client: Bool) -> Carrier {
  acme = client(1, "Acme", :no_reuse, "Jo at Desk 101", "140 Mill Road, Leeds", ["Acme 2000"])
  globex = client(2, "Globex 500", :no_reuse, "Sam Pound", "900 Elm Street")
  others = [
    client(3, "Studio 360", :named),
    client(4, "Dollar Depot", :named),
    client(5, "3M", :no_reuse),
    client(6, "£ Stretcher", :named),
  ]

  if is_same_client {
    plain_carrier(acme, acme, [globex] + others)
  } else {
    plain_carrier(acme, globex, others)
  }
}

table Grouping | mark: Str {
  plain        | ""
  comma        | ","
  point        | "."
  apostrophe   | "'"
  space        | "\u{a0}"
}

type Whole = Int where 0 <= it <= 9_999_999
type Fraction = Int where 0 <= it <= 99

table Scale | suffix: Str {
  k         | "k"
  bn        | "BN"
  million   | " million"
}

data Number { whole: Whole, grouping: Grouping, fraction: Fraction?, scale: Scale? }

fn Number.written(self) -> Text {
  var text = @whole.with_commas().replace(",", @grouping.mark)
  if @fraction is some(fraction) { text.add(".{fraction}") }
  text + (@scale?.suffix else "")
}

fn Number.is_large(self) -> Bool {
  @scale is not none or @written().bytes.count(byte => byte.is_digit()) >= 3
}

// A currency, and how it's written around an amount.
table Currency  | before: Str | after: Str    | is_beside: Bool {
  sign          | "£"         | ""            | true
  code          | "USD: "     | ""            | true
  name          | ""          | " euros"      | true
  two           | "$"         | " USD"        | true
  longer_name   | ""          | " US dollars" | false
  in_brackets   | "(GBP): "   | ""            | false
  in_own_column | "€\t"       | ""            | false
  on_next_line  | ""          | "\n円"        | false
}

table Phrase  | written: Str            | for_globex: Str {
  word        | "Partner"               | "Partner"
  old_name    | "Acme"                  | "Globex 500"
  old_alias   | "Acme 2000"             | "Globex 500"
  old_contact | "Jo at Desk 101"        | "Sam Pound"
  old_address | "140 Mill Road,\nLeeds" | "900 Elm Street"
  new_name    | "Globex 500"            | "Globex 500"
  with_number | "Studio 360"            | "Studio 360"
  in_a_link   | "studio360.com"         | "studio360.com"
  with_scale  | "3M"                    | "3M"
  with_name   | "Dollar Depot"          | "Dollar Depot"
  with_sign   | "£ Stretcher"           | "£ Stretcher"
}

type Cell = number(Number) | money(Number, Currency) | blank(Currency) | phrase(Phrase)

table Border | text: Str {
  bar        | " | "
  tab        | "\t"
  line       | "\n"
  comma      | ", "
  word       | " and "
}

type Line = List<(Cell, Border)> where it.size <= 4

fn Currency.around(self, amount: Str) -> Text { "{@before}{amount}{@after}" }

fn Cell.written(self) -> Text {
  match self {
    :number(number) => number.written()
    :money(number, currency) => currency.around(number.written())
    :blank(currency) => currency.around("[price]")
    :phrase(phrase) => phrase.written
  }
}

fn Cell.in_clone(self, is_about_fees: Bool, keeps_names: Bool) -> Text {
  match self {
    :number(number) if is_about_fees and number.is_large() => "[price]"
    :money(number, currency) if currency.is_beside or (is_about_fees and number.is_large()) =>
      currency.around("[price]")
    :phrase(phrase) if not keeps_names => phrase.for_globex
    else => @written()
  }
}

fn has_lone_currency(line: Line) -> Bool {
  line.any(((cell, _)) => match cell {
    :money(_, currency) | :blank(currency) => not currency.is_beside
    :number(_) | :phrase(_) => false
  })
}

fn laid_out(line: Line, show: fn(Cell) -> Text) -> Text {
  "Row " + line.map(((cell, border)) => show(cell) + border.text).join("")
}

test "a cloned section loses every price, and nothing else but the old client's details" (
  heading: Line,
  text: Line,
  price: Price?,
  is_same_client: Bool,
) {
  section = Part {
    kind: :section(false, price, false),
    heading: laid_out(heading, cell => cell.written()),
    text: laid_out(text, cell => cell.written()),
  }

  is_about_fees = price is not none or has_lone_currency(heading) or has_lone_currency(text)
  expect acme_to(is_same_client).carry(section) == Part {
    kind: :section(false, none, false),
    heading: laid_out(heading, cell => cell.in_clone(is_about_fees, is_same_client)),
    text: laid_out(text, cell => cell.in_clone(is_about_fees, is_same_client)),
  }
}

test "so does a title" (title: Line, is_same_client: Bool) {
  expect acme_to(is_same_client).carry_title(laid_out(title, cell => cell.written()))
    == laid_out(title, cell => cell.in_clone(has_lone_currency(title), is_same_client))
}

test "a standard section loses every price, and nothing else" (
  heading: Line,
  text: Line,
  price: Price?,
  is_same_client: Bool,
) {
  section = Part {
    kind: :section(false, price, is_standard: true),
    heading: laid_out(heading, cell => cell.written()),
    text: laid_out(text, cell => cell.written()),
  }

  is_about_fees = price is not none or has_lone_currency(heading) or has_lone_currency(text)
  expect acme_to(is_same_client).carry(section) == Part {
    kind: :section(false, none, is_standard: true),
    heading: laid_out(heading, cell => cell.in_clone(is_about_fees, keeps_names: true)),
    text: laid_out(text, cell => cell.in_clone(is_about_fees, keeps_names: true)),
  }
}

// Returns what the text of a section with a price becomes for Globex.
fn priced(text: Body) -> Text {
  section = Part { kind: :section(false, 1000, false), heading: "Fees", text }
  acme_to(is_same_client: false).carry(section)?.text else panic("a section is carried")
}

test "a number next to a name is judged without it" {
  expect priced("Studio 360  950, Studio 360-20, 5  140 Mill Road, Leeds")
    == "Studio 360  [price], Studio 360-20, 5  900 Elm Street"
}

test "a number that goes on into a name, or out of it, is judged whole" {
  expect priced("Studio 360 950, 5 140 Mill Road, Leeds, 3M K, 1.3M")
    == "Studio [price], [price] Mill Road, Leeds, [price] K, [price]"
}

test "the new client's details are kept where the source already has them" {
  expect priced("900 Elm Street, for 900") == "900 Elm Street, for [price]"
  expect acme_to(is_same_client: false).carry_title("Sam Pound in 2027") == "Sam Pound in 2027"
}

test "the previous client's contact is swapped, but a currency in it counts" {
  (acme, globex) = (client(1, "Acme", :named, "Jo Pound"), client(2, "Globex", :named, "Sam Roe"))
  expect plain_carrier(acme, globex).carry_title("Jo Pound in 2027") == "Sam Roe in [price]"
}

test "a name that may be there by chance only keeps its digits if it will be flagged" {
  (acme, globex) = (client(1, "Acme", :named), client(2, "Globex", :named))
  (reuse, expected) = each(
    (Reuse.named, "In GBP. Studio | [price], [price], 3M"),
    (Reuse.anonymous, "In GBP. Studio | 360, [price], 3M"),
  )
  others = [client(3, "Studio 360", reuse), client(4, "3M", reuse)]
  expect plain_carrier(acme, globex, others).carry_title("In GBP. Studio | 360, 1.3M, 3M")
    == expected
}

test "a number beside a currency is blanked even in a name, which doesn't count as its amount" {
  expect acme_to(is_same_client: false).carry_title("Studio 360 USD, in 2027")
    == "Studio [price] USD, in [price]"
}

test "one in the previous client's address isn't, since that's swapped" {
  expect acme_to(is_same_client: false).carry_title("£5,000 to 140 Mill Road, Leeds")
    == "£[price] to 900 Elm Street"
}

// ## Amounts right against the previous client's address

// What's before or after an address, and what a clone makes of it.
const leads: List<(Str, Str)> = [
  ("At ", "At "),
  ("£", "£"),
  ("USD ", "USD "),
  ("£5,000 to ", "£[price] to "),
  ("£40-50k to ", "£[price] to "),
  ("£5 - ", "£[price] - "),
  ("£5–", "£[price]–"),
  ("£5k ", "£[price] "),
  ("£5  ", "£[price]  "),
  ("Acme Inc. gets 95 EUR, ", "Globex gets [price] EUR, "),
]

const tails: List<(Str, Str)> = [
  ("", ""),
  (" EUR", " EUR"),
  (" to 5,000 euros", " to [price] euros"),
  ("-20k€", "-[price]€"),
  (", for $95", ", for $[price]"),
]

const addresses: List<Text> = [
  "140 Mill Road",
  "Mill Road 140",
  "14 Pound Lane",
  "10-12 Euro Park 7",
  "1400 K Street",
  "Unit 5 Dollar Way, Leeds",
]

fn moving_from(address: Name, others: [Client] = []) -> Carrier {
  acme = client(1, "Acme Inc.", :no_reuse, address: address)
  plain_carrier(acme, client(2, "Globex", :no_reuse, address: "9 Pound St"), others)
}

test "an address is swapped whole whatever amounts are against it, and they're still blanked" {
  address = each(addresses)
  to_globex = moving_from(address)
  for (lead, cloned_lead) in leads {
    for (tail, cloned_tail) in tails {
      text = "{lead}{address}{tail}"
      expect (text, to_globex.rewrite(text, is_about_fees: false))
        == (text, "{cloned_lead}9 Pound St{cloned_tail}")
      expect (text, to_globex.rewrite(text, is_about_fees: true))
        == (text, "{cloned_lead}9 Pound St{cloned_tail}")
    }
  }
}

test "an address that begins or ends inside a longer number is blanked with it" {
  (address, text, cloned) = each(
    ("140 Mill Road", "£1,140 Mill Road", "£[price] Mill Road"),
    ("140 Mill Road", "£1.140 Mill Road", "£[price] Mill Road"),
    ("140 Mill Road", "£1’140 Mill Road", "£[price] Mill Road"),
    ("140 Mill Road", "£1 140 Mill Road", "£[price] Mill Road"),
    ("Mill Road 140", "Mill Road 140,000 EUR", "Mill Road [price] EUR"),
    ("Mill Road 140", "Mill Road 140k EUR", "Mill Road [price] EUR"),
    ("Million Road", "£5 Million Road", "£[price] Road"),
    ("14 Pound Lane", "£1,14 Pound Lane or 14 Pound Lane", "£[price] Pound Lane or 9 Pound St"),
  )
  expect moving_from(address).carry_title(text) == cloned
}

test "an address that won't be swapped still loses its amount" {
  (other, text) = each(
    ("Hooli", "£5 to 140 mill road"),
    ("140 Mill Road Studios", "£5 to 140 Mill Road Studios"),
    ("Pound 140", "Pound 140 Mill Road"),
    ("Price to 140", "£5 to 140 Mill Road"),
  )
  expect moving_from("140 Mill Road", [client(3, other, :named)]).carry_title(text)
    == prices.blank_out(text)
}

test "a name beside an amount is still blanked, even if it's swapped for the same text" {
  acme = client(1, "360 Studios", :no_reuse, address: "14 Pound Lane")
  globex = client(2, "9 Elm Street", :no_reuse, address: "9 Elm Street")
  expect plain_carrier(acme, globex).carry_title("£5 to 360 Studios, 14 Pound Lane")
    == "£[price] Studios, 9 Elm Street"
}

// ## Prices and the lists of details

fn with_details(current: [Str]) -> Carrier {
  acme = client(1, "Acme", :no_reuse, address: "Mill Road 140")
  globex = client(2, "Globex", :no_reuse, address: "9 Elm St")
  to = Profile(globex, firm.pairs(["office: Room 900", "fund: Euro Fund"]))
  carrier(Profile(acme, firm.pairs(current)), to)
}

test "neither client's listed details keep a number, or hide a currency or an address" {
  to_globex =
    with_details(["office: Old Mill Road 140", "fund: Pound Fund", "address: 14 Euro Park"])
  for (text, cloned) in [
    ("Pound Fund 2027", "Euro Fund [price]"),
    ("Euro Fund, Room 900", "Euro Fund, Room [price]"),
    ("At 14 Euro Park", "At [price] Euro Park"),
    ("Old Mill Road 140 EUR", "Room 900 EUR"),
  ] {
    expect to_globex.carry_title(text) == cloned
  }
}

test "an address loses its amount if a detail stops its swap" {
  expect with_details(["office: The Very Old Mill"]).carry_title("The Very Old Mill Road 140 EUR")
    == "Room 900 Road [price] EUR"
  expect with_details(["office: Leeds Mill Road 140"]).carry_title("Leeds. Mill Road 140 EUR")
    == "Leeds. Mill Road [price] EUR"
}
