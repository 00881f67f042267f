// Draws sections and titles as rows of cells. Each cell knows what a clone has to make of it, so
// nothing here reads prose, or shares a mistake with the code that does.
import ./fields { Price }
import ./samples { acme_to }

table Grouping | mark: Str {
  plain        | ""
  comma        | ","
  point        | "."
  apostrophe   | "'"
  space        | "\u{a0}"
}

type Whole = Int where 0 <= it <= 9_999_999
type Fraction = Int where 0 <= it <= 99

table Scale | suffix: Str {
  k         | "k"
  bn        | "BN"
  million   | " million"
}

data Number { whole: Whole, grouping: Grouping, fraction: Fraction?, scale: Scale? }

fn Number.written(self) -> Text {
  var text = @whole.with_commas().replace(",", @grouping.mark)
  if @fraction is some(fraction) { text.add(".{fraction}") }
  text + (@scale?.suffix else "")
}

fn Number.is_large(self) -> Bool {
  @scale is not none or @written().bytes.count(byte => byte.is_digit()) >= 3
}

// A currency, and how it's written around an amount.
table Currency  | before: Str | after: Str    | is_beside: Bool {
  sign          | "£"         | ""            | true
  code          | "USD: "     | ""            | true
  name          | ""          | " euros"      | true
  two           | "$"         | " USD"        | true
  longer_name   | ""          | " US dollars" | false
  in_brackets   | "(GBP): "   | ""            | false
  in_own_column | "€\t"       | ""            | false
  on_next_line  | ""          | "\n円"        | false
}

table Phrase  | written: Str            | for_globex: Str {
  word        | "Partner"               | "Partner"
  old_name    | "Acme"                  | "Globex 500"
  old_alias   | "Acme 2000"             | "Globex 500"
  old_contact | "Jo at Desk 101"        | "Sam Pound"
  old_address | "140 Mill Road,\nLeeds" | "900 Elm Street"
  new_name    | "Globex 500"            | "Globex 500"
  with_number | "Studio 360"            | "Studio 360"
  in_a_link   | "studio360.com"         | "studio360.com"
  with_scale  | "3M"                    | "3M"
  with_name   | "Dollar Depot"          | "Dollar Depot"
  with_sign   | "£ Stretcher"           | "£ Stretcher"
}

type Cell = number(Number) | money(Number, Currency) | blank(Currency) | phrase(Phrase)

table Border | text: Str {
  bar        | " | "
  tab        | "\t"
  line       | "\n"
  comma      | ", "
  word       | " and "
}

type Line = List<(Cell, Border)> where it.size <= 4

fn Currency.around(self, amount: Str) -> Text { "{@before}{amount}{@after}" }

fn Cell.written(self) -> Text {
  match self {
    :number(number) => number.written()
    :money(number, currency) => currency.around(number.written())
    :blank(currency) => currency.around("[price]")
    :phrase(phrase) => phrase.written
  }
}

fn Cell.in_clone(self, is_about_fees: Bool, keeps_names: Bool) -> Text {
  match self {
    :number(number) if is_about_fees and number.is_large() => "[price]"
    :money(number, currency) if currency.is_beside or (is_about_fees and number.is_large()) =>
      currency.around("[price]")
    :phrase(phrase) if not keeps_names => phrase.for_globex
    else => @written()
  }
}

fn has_lone_currency(line: Line) -> Bool {
  line.any(((cell, _)) => match cell {
    :money(_, currency) | :blank(currency) => not currency.is_beside
    :number(_) | :phrase(_) => false
  })
}

fn laid_out(line: Line, show: fn(Cell) -> Text) -> Text {
  "Row " + line.map(((cell, border)) => show(cell) + border.text).join("")
}

test "a cloned section loses every price, and nothing else but the old client's details" (
  heading: Line,
  text: Line,
  price: Price?,
  is_same_client: Bool,
) {
  section = Part {
    kind: :section(false, price, false),
    heading: laid_out(heading, cell => cell.written()),
    text: laid_out(text, cell => cell.written()),
  }

  is_about_fees = price is not none or has_lone_currency(heading) or has_lone_currency(text)
  expect acme_to(is_same_client).carry(section) == Part {
    kind: :section(false, none, false),
    heading: laid_out(heading, cell => cell.in_clone(is_about_fees, is_same_client)),
    text: laid_out(text, cell => cell.in_clone(is_about_fees, is_same_client)),
  }
}

test "so does a title" (title: Line, is_same_client: Bool) {
  expect acme_to(is_same_client).carry_title(laid_out(title, cell => cell.written()))
    == laid_out(title, cell => cell.in_clone(has_lone_currency(title), is_same_client))
}

test "a standard section loses every price, and nothing else" (
  heading: Line,
  text: Line,
  price: Price?,
  is_same_client: Bool,
) {
  section = Part {
    kind: :section(false, price, is_standard: true),
    heading: laid_out(heading, cell => cell.written()),
    text: laid_out(text, cell => cell.written()),
  }

  is_about_fees = price is not none or has_lone_currency(heading) or has_lone_currency(text)
  expect acme_to(is_same_client).carry(section) == Part {
    kind: :section(false, none, is_standard: true),
    heading: laid_out(heading, cell => cell.in_clone(is_about_fees, keeps_names: true)),
    text: laid_out(text, cell => cell.in_clone(is_about_fees, keeps_names: true)),
  }
}

// Lets shelter.tests say whether a text is about fees, whatever currencies it has.
pub fn rewritten(carrier: Carrier, text: Str, is_about_fees: Bool) -> Text {
  carrier.rewrite(text, is_about_fees)
}
