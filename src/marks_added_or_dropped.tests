// Names whose apostrophes, full stops or hyphens a text has added to, or has left out.
import keys
import server/scenarios
import ./companies { Company, cloned_from, draft, register_companies }
import ./firm { admin, affected, approve, bid, clone_for, text_of }
import ./main { with_server }
import ./outcomes { flags_in, title_for_globex }
import ./samples { client }
import ./typography { Style }

with scenarios
with Keys, KeyChecks = firm.test_keys()

// Returns the client of each flag, and what it found.
fn barred_in(path: Str) -> List<(Company, Text)> {
  report = admin().get("{path}/flags")
  List.filled_by(report.int_at("flags.size"), at => {
    expect report.text_at("flags.{at}.problem") == "client_name"
    (Company.all[report.int_at("flags.{at}.client_id") - 1], report.text_at("flags.{at}.found"))
  })
}

test "a name without its own marks blocks a release, until its client allows it" {
  with_server(() => {
    register_companies()
    path = draft(:globex, "We advised JP Morgan and Kings College London.")
    expect barred_in(path) == [(:morgan, "JP Morgan"), (:kings, "Kings College London")]
    expect affected(Company.morgan.id()).paths() == [path]
      and affected(Company.kings.id()).paths() == [path]
    for company in [Company.morgan, Company.kings] {
      expect approve(admin(), path).status() == 409
      firm.set_reuse(company.id(), "named")
    }

    expect approve(admin(), path).status() == 200
  })
}

test "so does one with an apostrophe before its last s, or full stops between its capitals" {
  with_server(() => {
    register_companies()
    path = draft(:globex, "We advised W.H. Smith, St Mary’s Hospital and Philips N.V. last year.")
    expect barred_in(path)
      == [(:smith, "W.H. Smith"), (:hospital, "St Mary’s Hospital"), (:philips, "Philips N.V")]
    expect approve(admin(), path).status() == 409
    for (company, _) in barred_in(path) { expect affected(company.id()).paths() == [path] }
  })
}

test "a clone swaps a name that has lost marks, and flags one that has gained them" {
  with_server(() => {
    register_companies()
    letter = "Dear Siobhan O’Brien, King’s College London is at 1 St Johns Road, Leeds."
    source = bid(Company.kings.id(), letter, title: "A plan for Kings College London")
    made = clone_for(admin(), source, Company.globex.id())
    expect made.text_at("title") == "A plan for Globex" and made.int_at("flags.size") == 0
    expect made.text_at("parts.0.text") == "Dear Sam Roe, Globex is at 9 Elm Street."
    expect text_of(cloned_from(:morgan, :globex, "JP Morgan's plan")) == "Globex's plan"

    kept = cloned_from(:smith, :globex, "W.H. Smith asked.")
    expect text_of(kept) == "W.H. Smith asked."
    expect barred_in(kept) == [(:smith, "W.H. Smith")]
  })
}

test "ordinary words aren't taken for names, and a longer name still hides a shorter one" {
  with_server(() => {
    register_companies()
    expect barred_in(draft(:globex, "She'll lead it. It is ready.")).is_empty()
    expect barred_in(draft(:globex, "We advised HSBC last year.")) == [(:hsbc, "HSBC")]
    expect barred_in(draft(:globex, "Lloyd's Register, or Lloyds Register")).is_empty()
    expect barred_in(draft(:globex, "We advised Lloyd’s. Register now.")) == [(:lloyds, "Lloyd’s")]
  })
}

test "a leaver's name is flagged without its apostrophe" {
  with_server(() => {
    register_companies()
    firm.dismiss(firm.hire("Niall O'Connor"))
    path = draft(:globex, "Ask Niall OConnor.")
    expect firm.flags(admin(), path) == ["departed_staff Niall OConnor"]
    expect approve(admin(), path).status() == 200
  })
}

// ## Each way to leave marks out or add them
// A name is drawn as letters, each with what's before it in the register and in the text. So the
// rules are applied to those pairs, and nothing here reads prose.

table Gap    | text: Str {
  nothing    | ""
  space      | " "
  apostrophe | "'"
  stop       | "."
  hyphen     | "-"
  stop_space | ". "
  comma      | ","
}

// Optional gaps make it likely that letters are joined, and that the text is like the name. With no
// `changed`, the text has the name's own gap, or none if `is_run`.
data Letter { is_s: Bool, is_capital: Bool, own: Gap?, changed: Gap? }
data Writing { letters: List<Letter>, is_run: Bool } where 2 <= letters.size <= 4

fn Writing.own(self, at: Int) -> Gap { @letters[at].own else :nothing }

fn Writing.typed(self, at: Int) -> Gap {
  @letters[at].changed else if @is_run { :nothing } else { @own(at) }
}

fn Writing.spelled(self, gap: fn(Int) -> Gap) -> Text {
  var text = ""
  for at, letter in @letters {
    if at > 0 { text.add(gap(at).text) }
    small = if letter.is_s { "s" } else { "k" }
    text.add(if letter.is_capital { small.upper_ascii() } else { small })
  }

  text
}

type Verdict = missed | broken | whole

fn Writing.verdict(self) -> Verdict {
  size = @letters.size
  is_initials = every at in 1..size { @own(at) != :nothing }
  is_joined = any at in 1..size { @typed(at) == :nothing }
  if is_initials and is_joined and not @letters.all(letter => letter.is_capital) { return :missed }

  // If anything but a mark is left out, the name has to be all one word.
  is_one_word = any at in 1..size {
    @typed(at) == :nothing and @own(at) is :space | :stop_space | :comma
  }

  var verdict = Verdict.whole
  for at in 1..size {
    (own, typed) = (@own(at), @typed(at))
    if typed == :nothing { continue }
    if is_one_word or own == :nothing {
      is_last = at == size - 1
        or (not is_one_word and @own(at + 1) != :nothing and @typed(at + 1) != :nothing)
      is_possessive = typed == :apostrophe and @letters[at].is_s and is_last
      is_dotted = typed == :stop and @letters[at - 1].is_capital and @letters[at].is_capital
      if not is_possessive and not is_dotted { return :missed }
      verdict = :broken
    } else if typed is not :space | :hyphen and typed.text.trim() != own.text.trim() {
      verdict = :broken
    }
  }

  verdict
}

// A kind of space, and an invisible character to put on each side of every space and mark.
table Spacing | space: Str | hidden: Str {
  ordinary    | " "        | ""
  no_break    | "\u{a0}"   | "\u{2060}"
  thin        | "\u{2009}" | "\u{ad}"
  narrow      | "\u{202f}" | ""
  ideographic | "\u{3000}" | ""
  pasted      | " "        | "\u{200b}"
  directed    | " "        | "\u{200e}"
}

fn Spacing.applied_to(self, text: Str) -> Text {
  var spaced = ""
  for c in text.chars {
    mark = if c == ' ' { "{@space}" } else { "{c}" }
    spaced.add(if c.lower_ascii() is 'a'..='z' { mark } else { "{@hidden}{mark}{@hidden}" })
  }

  spaced
}

fn Writing.compare(self, style: Style, in_name: Spacing = :ordinary, in_text: Spacing = :ordinary) {
  name = in_name.applied_to(@spelled(at => @own(at)))
  written = in_text.applied_to(style.applied_to(@spelled(at => @typed(at))))
  (text, verdict) = ("For {written} now", @verdict())

  found = flags_in(text, [client(2, name)], leaver: name).map(flag => (flag.problem, flag.found))
  expect found
    == if verdict == :missed { [] } else { [(:client_name, written), (:departed_staff, written)] }

  // The rule for lower case has its own tests, in left_alone.tests.
  if not @letters.any(letter => letter.is_capital) { return }
  expect title_for_globex(text, client(2, name))
    == if verdict == :whole { "For Globex now" } else { text }
  expect title_for_globex(text, client(2, "Acme", contact: name))
    == if verdict == :whole { "For Jo Roe now" } else { text }
  expect title_for_globex(text, client(2, "Acme", address: name))
    == if verdict == :missed { text } else { "For 9 Oak Way now" }

  // An alias that's just as it's written is swapped, whatever the name makes of it.
  expect title_for_globex(text, client(2, name, aliases: [written])) == "For Globex now"
}

test "a name is found with marks left out or added as the rules allow, and in no other way" (
  writings: [Writing; 10],
  style: Style,
) {
  for writing in writings { writing.compare(style) }
}

test "those rules hold with any kind of space, and with invisible characters between words" (
  writings: [Writing; 10],
  style: Style,
  in_name: Spacing,
  in_text: Spacing,
) {
  for writing in writings { writing.compare(style, in_name, in_text) }
}

test "a name that's found is still found if it goes on in a script that has no spaces" (
  writings: [Writing; 10],
) {
  (before, after) = each(("", "証券"), ("日本", ""), ("", " モルガン"), ("", "증권"), ("บริษัท", ""))
  for writing in writings {
    if writing.verdict() == :missed { continue }
    name = before + writing.spelled(at => writing.own(at)) + after
    written = before + writing.spelled(at => writing.typed(at)) + after
    expect flags_in("For {written} now", [client(2, name)]).map(flag => flag.found) == [written]
  }
}

test "words that fit a name and its alias have one flag" {
  morgan = client(2, "J.P. Morgan", aliases: ["JP Morgan"])
  expect flags_in(each("JP Morgan", "J.P. Morgan"), [morgan]).size == 1
}

test "the rules hold for each name of three letters that begins with a capital" {
  set_time_limit(120s)
  first = Letter { is_s: false, is_capital: true, own: none, changed: none }
  var letters = List<Letter>()
  for (is_s, is_capital) in [(false, true), (true, true), (true, false)] {
    for own in Gap.all {
      for changed in Gap.all { letters.push(Letter { is_s, is_capital, own, changed }) }
    }
  }

  for second in letters {
    for third in letters {
      Writing { letters: [first, second, third], is_run: false }.compare(:typed)
    }
  }
}
