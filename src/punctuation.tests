// Draws names and texts that differ in their punctuation, and sees what's flagged and swapped.
import ./clients { Client, Profile }
import ./details { Detail }
import ./leftovers { Watch }
import ./review { Flag }
import ./samples { carrier, client, plain_carrier }

fn globex() -> Client { client(1, "Globex", contact: "Jo Roe", address: "9 Oak Way") }

// Returns the flags of a text that's written for Globex.
fn flags_in(text: Str, all: [Client], leaver: Str = "Nobody") -> List<Flag> {
  samples.directory(all, [leaver]).flags(globex().id, text, [])
}

fn title_for_globex(text: Str, previous: Client, others: [Client] = []) -> Text {
  plain_carrier(previous, globex(), others).carry_title(text)
}

// Returns a text's clone and the details flagged in the text, where two names are listed details
// and the third is on the staff.
fn with_details(text: Str, names: [Text]) -> (Text, List<Text>) {
  previous = Profile(
    client(2, "Acme"),
    [Detail { label: "contact", text: names[0] }],
    [Detail { label: "address", text: names[1] }],
  )

  known = review.register_of([globex(), previous.client.value])
  watch = Watch([previous], Profile(globex()), samples.staff_named([names[2]]))
  found = watch.flags(known, text, [])
  title = carrier(previous, Profile(globex()), staff: [names[2]]).carry_title(text)
  (retyped(title), Set.of(found.map(flag => retyped(flag.found))).into_list())
}

// ## One form of a mark for another

table Style | apostrophe: Str | hyphen: Str {
  typed     | "'"             | "-"
  curled    | "’"             | "\u{2010}"
  turned    | "‘"             | "\u{2011}"
}

fn Style.applied_to(self, text: Str) -> Text {
  text.replace("'", @apostrophe).replace("-", @hyphen)
}

fn retyped(text: Str) -> Text {
  text.replace("’", "'").replace("‘", "'").replace("\u{2010}", "-").replace("\u{2011}", "-")
}

const gaps: List<Text> = ["'", "-", " ", "' ", " '", ".-", " - ", " £-", "'£ "]
const nouns: List<Text> = ["Ash", "elm", "s"]

// A gap and the word after it, with the gap's style in the text and in a registered name.
data Piece { gap: u8, noun: u8, in_text: Style, in_name: Style }

type Pieces = List<Piece> where 1 <= it.size <= 8
type Length = Int where 1 <= it <= 3

fn Piece.gap_text(self) -> Str { gaps[@gap % gaps.size] }

fn styled(pieces: [Piece], style: fn(Piece) -> Style) -> Text {
  pieces
    .map(piece => style(piece).applied_to(piece.gap_text()) + nouns[piece.noun % nouns.size])
    .join("")
}

// The names are cut from the text, each with the marks on both sides of it.
fn cut_names(pieces: Pieces, cuts: [(u8, Length)], style: fn(Piece) -> Style) -> List<Text> {
  cuts.map(((from, length)) => {
    rest = pieces[from % pieces.size..]
    closing = rest.get(length).map(next => style(next).applied_to(next.gap_text()))
    styled(rest.first_items(length), style) + (closing else "")
  })
}

// The number is blanked if a currency is found outside the names.
fn outcome(text: Str, names: [Text]) -> (Text, List<Flag>) {
  previous = client(2, names[0], contact: names[1], address: names[2])
  permitted = client(3, names[3], :named)
  flags = flags_in(text, [previous, permitted], leaver: names[4])
  (
    retyped(title_for_globex("{text} for 950", previous, [permitted])),
    flags.map(flag => Flag { ..flag, found: retyped(flag.found) }),
  )
}

test "the form of an apostrophe or a hyphen never changes what's flagged or swapped" (
  pieces: Pieces,
  cuts: [(u8, Length); 5],
) {
  expect outcome(
    styled(pieces, each => each.in_text),
    cut_names(pieces, cuts, each => each.in_name),
  ) == outcome(styled(pieces, _ => :typed), cut_names(pieces, cuts, _ => :typed))
}

test "nor does it for listed details" (pieces: Pieces, cuts: [(u8, Length); 3]) {
  expect with_details(
    styled(pieces, each => each.in_text),
    cut_names(pieces, cuts, each => each.in_name),
  ) == with_details(styled(pieces, _ => :typed), cut_names(pieces, cuts, _ => :typed))
}

test "nor does it where a name could be the end of a price" {
  expect title_for_globex(each(Style.all).applied_to("£5'3M"), client(2, "3M")) == "£[price]"
}

// ## Marks that are left out or added
// A name is drawn as letters, each with what's before it in the register and in the text. So the
// rules are applied to those pairs, and nothing here reads prose.

table Gap    | text: Str {
  nothing    | ""
  space      | " "
  apostrophe | "'"
  stop       | "."
  hyphen     | "-"
  stop_space | ". "
  comma      | ","
}

// Optional gaps make it likely that letters are joined, and that the text is like the name. With no
// `changed`, the text has the name's own gap, or none if `is_run`.
data Letter { is_s: Bool, is_capital: Bool, own: Gap?, changed: Gap? }
data Writing { letters: List<Letter>, is_run: Bool } where 2 <= letters.size <= 4

fn Writing.own(self, at: Int) -> Gap { @letters[at].own else :nothing }

fn Writing.typed(self, at: Int) -> Gap {
  @letters[at].changed else if @is_run { :nothing } else { @own(at) }
}

fn Writing.spelled(self, gap: fn(Int) -> Gap) -> Text {
  var text = ""
  for at, letter in @letters {
    if at > 0 { text.add(gap(at).text) }
    small = if letter.is_s { "s" } else { "k" }
    text.add(if letter.is_capital { small.upper_ascii() } else { small })
  }

  text
}

type Verdict = missed | broken | whole

fn Writing.verdict(self) -> Verdict {
  size = @letters.size
  is_initials = every at in 1..size { @own(at) != :nothing }
  is_joined = any at in 1..size { @typed(at) == :nothing }
  if is_initials and is_joined and not @letters.all(letter => letter.is_capital) { return :missed }

  // If anything but a mark is left out, the name has to be all one word.
  is_one_word = any at in 1..size {
    @typed(at) == :nothing and @own(at) is :space | :stop_space | :comma
  }

  var verdict = Verdict.whole
  for at in 1..size {
    (own, typed) = (@own(at), @typed(at))
    if typed == :nothing { continue }
    if is_one_word or own == :nothing {
      is_last = at == size - 1
        or (not is_one_word and @own(at + 1) != :nothing and @typed(at + 1) != :nothing)
      is_possessive = typed == :apostrophe and @letters[at].is_s and is_last
      is_dotted = typed == :stop and @letters[at - 1].is_capital and @letters[at].is_capital
      if not is_possessive and not is_dotted { return :missed }
      verdict = :broken
    } else if typed is not :space | :hyphen and typed.text.trim() != own.text.trim() {
      verdict = :broken
    }
  }

  verdict
}

// A kind of space, and an invisible character to put on each side of every space and mark.
table Spacing | space: Str | hidden: Str {
  ordinary    | " "        | ""
  no_break    | "\u{a0}"   | "\u{2060}"
  thin        | "\u{2009}" | "\u{ad}"
  narrow      | "\u{202f}" | ""
  ideographic | "\u{3000}" | ""
  pasted      | " "        | "\u{200b}"
  directed    | " "        | "\u{200e}"
}

fn Spacing.applied_to(self, text: Str) -> Text {
  var spaced = ""
  for c in text.chars {
    mark = if c == ' ' { "{@space}" } else { "{c}" }
    spaced.add(if c.lower_ascii() is 'a'..='z' { mark } else { "{@hidden}{mark}{@hidden}" })
  }

  spaced
}

fn Writing.compare(self, style: Style, in_name: Spacing = :ordinary, in_text: Spacing = :ordinary) {
  name = in_name.applied_to(@spelled(at => @own(at)))
  written = in_text.applied_to(style.applied_to(@spelled(at => @typed(at))))
  (text, verdict) = ("For {written} now", @verdict())

  found = flags_in(text, [client(2, name)], leaver: name).map(flag => (flag.problem, flag.found))
  expect found
    == if verdict == :missed { [] } else { [(:client_name, written), (:departed_staff, written)] }

  // The rule for lower case has its own tests, in swap.tests.
  if not @letters.any(letter => letter.is_capital) { return }
  expect title_for_globex(text, client(2, name))
    == if verdict == :whole { "For Globex now" } else { text }
  expect title_for_globex(text, client(2, "Acme", contact: name))
    == if verdict == :whole { "For Jo Roe now" } else { text }
  expect title_for_globex(text, client(2, "Acme", address: name))
    == if verdict == :missed { text } else { "For 9 Oak Way now" }

  // An alias that's just as it's written is swapped, whatever the name makes of it.
  expect title_for_globex(text, client(2, name, aliases: [written])) == "For Globex now"
}

test "a name is found with marks left out or added as the rules allow, and in no other way" (
  writings: [Writing; 10],
  style: Style,
) {
  for writing in writings { writing.compare(style) }
}

test "those rules hold with any kind of space, and with invisible characters between words" (
  writings: [Writing; 10],
  style: Style,
  in_name: Spacing,
  in_text: Spacing,
) {
  for writing in writings { writing.compare(style, in_name, in_text) }
}

test "a name that's found is still found if it goes on in a script that has no spaces" (
  writings: [Writing; 10],
) {
  (before, after) = each(("", "証券"), ("日本", ""), ("", " モルガン"), ("", "증권"), ("บริษัท", ""))
  for writing in writings {
    if writing.verdict() == :missed { continue }
    name = before + writing.spelled(at => writing.own(at)) + after
    written = before + writing.spelled(at => writing.typed(at)) + after
    expect flags_in("For {written} now", [client(2, name)]).map(flag => flag.found) == [written]
  }
}

test "words that fit a name and its alias have one flag" {
  morgan = client(2, "J.P. Morgan", aliases: ["JP Morgan"])
  expect flags_in(each("JP Morgan", "J.P. Morgan"), [morgan]).size == 1
}

test "the rules hold for each name of three letters that begins with a capital" {
  set_time_limit(120s)
  first = Letter { is_s: false, is_capital: true, own: none, changed: none }
  var letters = List<Letter>()
  for (is_s, is_capital) in [(false, true), (true, true), (true, false)] {
    for own in Gap.all {
      for changed in Gap.all { letters.push(Letter { is_s, is_capital, own, changed }) }
    }
  }

  for second in letters {
    for third in letters {
      Writing { letters: [first, second, third], is_run: false }.compare(:typed)
    }
  }
}

// ## Awkward characters

// Signs, invisible characters, and those that join the grapheme before or after them.
const awkward: List<Text> = [
  "A",
  "s",
  "1",
  "500",
  "ト",
  " ",
  ".",
  "'",
  "’",
  "-",
  "(",
  ")",
  "*",
  "&",
  "£",
  "[price]",
  "\n",
  "\u{200b}",
  "\u{200d}",
  "\u{301}",
  "\u{600}",
  "\u{e33}",
  "\u{fe71}",
  "\u{3000}",
  "，",
]

type Picks = List<u8> where 1 <= it.size <= 10

test "however awkward its names are, a clone is made, and keeps the words around them" (
  cases: [(Picks, [(u8, u8); 4]); 20],
) {
  for (picks, cuts) in cases {
    pieces = picks.map(pick => awkward[pick % awkward.size])
    names = cuts.map(((from, length)) => {
      pieces[from % pieces.size..].first_items(length % 5 + 1).join("")
    })

    previous = client(2, names[0], address: names[2], aliases: [names[1]])
    made =
      title_for_globex("For the {pieces.join("")} plan", previous, [client(3, names[3], :named)])
    expect made.starts_with("For the") and made.ends_with("plan")

    (swapped, _) = with_details("For the {pieces.join("")} plan", names)
    expect swapped.starts_with("For the") and swapped.ends_with("plan")
  }
}
