// A name is the same whichever form its apostrophes, hyphens, ampersands and spaces are in.
import keys
import server/scenarios
import ./clients { Profile }
import ./companies { cloned_from, draft, register_companies }
import ./details { Detail }
import ./directory
import ./firm { admin, approve, new_client, text_of }
import ./flags { Flag }
import ./leftovers { Watch }
import ./main { with_server }
import ./outcomes { flags_in, globex, title_for_globex }
import ./samples { carrier, client }

with scenarios
with Keys, KeyChecks = firm.test_keys()

test "a clone swaps names and details that a word processor has restyled" {
  with_server(() => {
    register_companies()
    curled = cloned_from(:kings, :globex, "Dear Siobhan O’Brien, of King’s College London")
    expect text_of(curled) == "Dear Sam Roe, of Globex"
    expect firm.flags(admin(), curled).is_empty()

    hyphened =
      cloned_from(:rolls_royce, :globex, "Anne\u{2011}Marie Dale of Rolls\u{2011}Royce plc")
    expect text_of(hyphened) == "Sam Roe of Globex"
    expect text_of(cloned_from(:shell, :globex, "Shell’s plan")) == "Globex’s plan"
  })
}

test "a full-width ampersand doesn't let a name through" {
  with_server(() => {
    register_companies()
    _ = new_client("P&G")
    path = draft(:globex, "We advised Ｐ＆Ｇ.")
    expect firm.flags(admin(), path) == ["client_name Ｐ＆Ｇ"]
    expect approve(admin(), path).status() == 409
  })
}

test "a clone swaps a contact whose space is narrow, or has an invisible character beside it" {
  with_server(() => {
    register_companies()
    path =
      cloned_from(:kings, :globex, "Dear Siobhan{each("\u{202f}", "\u{3000}", " \u{200b}")}O'Brien")
    expect text_of(path) == "Dear Sam Roe"
  })
}

// ## One form of a mark for another

pub table Style | apostrophe: Str | hyphen: Str {
  typed         | "'"             | "-"
  curled        | "’"             | "\u{2010}"
  turned        | "‘"             | "\u{2011}"
}

pub fn Style.applied_to(self, text: Str) -> Text {
  text.replace("'", @apostrophe).replace("-", @hyphen)
}

fn retyped(text: Str) -> Text {
  text.replace("’", "'").replace("‘", "'").replace("\u{2010}", "-").replace("\u{2011}", "-")
}

const gaps: List<Text> = ["'", "-", " ", "' ", " '", ".-", " - ", " £-", "'£ "]
const nouns: List<Text> = ["Ash", "elm", "s"]

// A gap and the word after it, with the gap's style in the text and in a registered name.
data Piece { gap: u8, noun: u8, in_text: Style, in_name: Style }

type Pieces = List<Piece> where 1 <= it.size <= 8
type Length = Int where 1 <= it <= 3

fn Piece.gap_text(self) -> Str { gaps[@gap % gaps.size] }

fn styled(pieces: [Piece], style: fn(Piece) -> Style) -> Text {
  pieces
    .map(piece => style(piece).applied_to(piece.gap_text()) + nouns[piece.noun % nouns.size])
    .join("")
}

// The names are cut from the text, each with the marks on both sides of it.
fn cut_names(pieces: Pieces, cuts: [(u8, Length)], style: fn(Piece) -> Style) -> List<Text> {
  cuts.map(((from, length)) => {
    rest = pieces[from % pieces.size..]
    closing = rest.get(length).map(next => style(next).applied_to(next.gap_text()))
    styled(rest.first_items(length), style) + (closing else "")
  })
}

// The number is blanked if a currency is found outside the names.
fn outcome(text: Str, names: [Text]) -> (Text, List<Flag>) {
  previous = client(2, names[0], contact: names[1], address: names[2])
  permitted = client(3, names[3], :named)
  flags = flags_in(text, [previous, permitted], leaver: names[4])
  (
    retyped(title_for_globex("{text} for 950", previous, [permitted])),
    flags.map(flag => Flag { ..flag, found: retyped(flag.found) }),
  )
}

// Returns a text's clone and the details flagged in the text, where two names are listed details
// and the third is on the staff.
fn outcome_as_details(text: Str, names: [Text]) -> (Text, List<Text>) {
  previous = Profile(
    client(2, "Acme"),
    [Detail { label: "contact", text: names[0] }],
    [Detail { label: "address", text: names[1] }],
  )

  known = directory.register_of([globex(), previous.client.value])
  watch = Watch([previous], Profile(globex()), samples.staff_named([names[2]]))
  found = watch.flags(known, text, [])
  title = carrier(previous, Profile(globex()), staff: [names[2]]).carry_title(text)
  (retyped(title), Set.of(found.map(flag => retyped(flag.found))).into_list())
}

test "the form of an apostrophe or a hyphen never changes what's flagged or swapped" (
  pieces: Pieces,
  cuts: [(u8, Length); 5],
) {
  expect outcome(
    styled(pieces, each => each.in_text),
    cut_names(pieces, cuts, each => each.in_name),
  ) == outcome(styled(pieces, _ => :typed), cut_names(pieces, cuts, _ => :typed))
}

test "nor does it for listed details" (pieces: Pieces, cuts: [(u8, Length); 3]) {
  expect outcome_as_details(
    styled(pieces, each => each.in_text),
    cut_names(pieces, cuts, each => each.in_name),
  ) == outcome_as_details(styled(pieces, _ => :typed), cut_names(pieces, cuts, _ => :typed))
}

test "nor does it where a name could be the end of a price" {
  expect title_for_globex(each(Style.all).applied_to("£5'3M"), client(2, "3M")) == "£[price]"
}

// ## Awkward characters

// Signs, invisible characters, and those that join the grapheme before or after them.
const awkward: List<Text> = [
  "A",
  "s",
  "1",
  "500",
  "ト",
  " ",
  ".",
  "'",
  "’",
  "-",
  "(",
  ")",
  "*",
  "&",
  "£",
  "[price]",
  "\n",
  "\u{200b}",
  "\u{200d}",
  "\u{301}",
  "\u{600}",
  "\u{e33}",
  "\u{fe71}",
  "\u{3000}",
  "，",
]

type Picks = List<u8> where 1 <= it.size <= 10

test "however awkward its names are, a clone is made, and keeps the words around them" (
  cases: [(Picks, [(u8, u8); 4]); 20],
) {
  for (picks, cuts) in cases {
    pieces = picks.map(pick => awkward[pick % awkward.size])
    names = cuts.map(((from, length)) => {
      pieces[from % pieces.size..].first_items(length % 5 + 1).join("")
    })

    previous = client(2, names[0], address: names[2], aliases: [names[1]])
    made =
      title_for_globex("For the {pieces.join("")} plan", previous, [client(3, names[3], :named)])
    expect made.starts_with("For the") and made.ends_with("plan")

    (swapped, _) = outcome_as_details("For the {pieces.join("")} plan", names)
    expect swapped.starts_with("For the") and swapped.ends_with("plan")
  }
}
