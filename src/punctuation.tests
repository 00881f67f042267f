// Draws names and texts that differ in their punctuation, and sees what's flagged and swapped.
import server/row_ids { Id }
import ./access { Clients, People }
import ./carry { Carrier }
import ./clients { Client, Reuse }
import ./fields { Name }
import ./register
import ./review { Directory, Flag }
import ./swap

fn client(id: Int, name: Name, reuse: Reuse = :no_reuse) -> Client {
  Client { id: Id<Clients>(id), name, aliases: [], contact: none, address: none, reuse }
}

fn globex() -> Client {
  Client { ..client(1, "Globex"), contact: "Jo Roe", address: "9 Oak Way" }
}

// Returns the flags of a text that's written for Globex.
fn flags_in(text: Str, all: [Client], leaver: Str = "Nobody") -> List<Flag> {
  var leaver_names = register.empty<Id<People>>()
  leaver_names.add(leaver, Id<People>(1))
  client_names = review.register_of(all)
  directory = Directory { client_names, studies: Map(), leaver_names, leavers: Set() }
  directory.flags(globex().id, text, [])
}

fn cloned(text: Str, previous: Client, others: [Client] = []) -> Text {
  to_globex = swap.between(previous, globex(), [globex(), previous] + others)
  Carrier { reader: globex().id, swap: to_globex, people: Map(), studies: Map() }.carry_title(text)
}

// ## One form of a mark for another

table Style | apostrophe: Str | hyphen: Str {
  typed     | "'"             | "-"
  curled    | "’"             | "\u{2010}"
  turned    | "‘"             | "\u{2011}"
}

fn Style.applied_to(self, text: Str) -> Text {
  text.replace("'", @apostrophe).replace("-", @hyphen)
}

fn retyped(text: Str) -> Text {
  text.replace("’", "'").replace("‘", "'").replace("\u{2010}", "-").replace("\u{2011}", "-")
}

const gaps: List<Text> = ["'", "-", " ", "' ", " '", ".-", " - ", " £-", "'£ "]
const nouns: List<Text> = ["Ash", "elm", "s"]

// A gap and the word after it, with the gap's style in the text and in a registered name.
data Piece { gap: u8, noun: u8, in_text: Style, in_name: Style }

type Pieces = List<Piece> where 1 <= it.size <= 8
type Length = Int where 1 <= it <= 3

fn Piece.gap_text(self) -> Str { gaps[@gap % gaps.size] }

fn styled(pieces: [Piece], style: fn(Piece) -> Style) -> Text {
  pieces
    .map(piece => style(piece).applied_to(piece.gap_text()) + nouns[piece.noun % nouns.size])
    .join("")
}

// The names are cut from the text, each with the marks on both sides of it.
fn cut_names(pieces: Pieces, cuts: [(u8, Length)], style: fn(Piece) -> Style) -> List<Text> {
  cuts.map(((from, length)) => {
    rest = pieces[from % pieces.size..]
    closing = rest.get(length).map(next => style(next).applied_to(next.gap_text()))
    styled(rest.first_items(length), style) + (closing else "")
  })
}

// The number is blanked if a currency is found outside the names.
fn outcome(text: Str, names: [Text]) -> (Text, List<Flag>) {
  previous = Client { ..client(2, names[0]), contact: names[1], address: names[2] }
  permitted = client(3, names[3], :named)
  flags = flags_in(text, [previous, permitted], leaver: names[4])
  (
    retyped(cloned("{text} for 950", previous, [permitted])),
    flags.map(flag => Flag { ..flag, found: retyped(flag.found) }),
  )
}

test "the form of an apostrophe or a hyphen never changes what's flagged or swapped" (
  pieces: Pieces,
  cuts: [(u8, Length); 5],
) {
  expect outcome(
    styled(pieces, each => each.in_text),
    cut_names(pieces, cuts, each => each.in_name),
  ) == outcome(styled(pieces, _ => :typed), cut_names(pieces, cuts, _ => :typed))
}

test "nor does it where a name could be the end of a price" {
  expect cloned(each(Style.all).applied_to("£5'3M"), client(2, "3M")) == "£[price]"
}
