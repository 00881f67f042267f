// The flags for an earlier client's details and names, and how a partner accepts a detail.
import json
import keys
import tasks
import server/scenarios
import ./clients { Client }
import ./firm {
  admin, affected, approve, approve_accepting, bid, clone_for, cloned, fee_clients, flags, hire,
  include_study, new_client, new_proposal, new_study, pairs, path_of, set_details, three_clients,
  write_section,
}
import ./main { with_server }
import ./samples

with scenarios
with Keys, KeyChecks = firm.test_keys()

// Gives a proposal's first section this text, and returns the proposal's path.
fn edited(path: Str, text: Str) -> Text {
  expect admin().patch(firm.first_part(path), json.object().put("text", text).finish()).status()
    == 200
  path
}

fn flagged_client(path: Str) -> Int { admin().get("{path}/flags").int_at("flags.0.client_id") }

test "a detail blocks the release however many clones lie between, unless it's back with its client" {
  with_server(() => {
    (northwind, harbour, globex) = three_clients()
    first = bid(northwind, "Ask derek hale")
    second = cloned(first, harbour)
    expect flags(admin(), second) == ["leftover_detail derek hale"]
    third = cloned(second, globex)
    for path in [first, second] { expect admin().delete(path).status() == 204 }

    expect firm.earlier_clients(third) == [northwind, harbour]
    expect firm.text_of(third) == "Ask derek hale"
    expect flags(admin(), third) == ["leftover_detail derek hale"]
    expect flagged_client(third) == northwind and affected(northwind).items.is_empty()
    expect approve(admin(), third).status() == 409

    back = cloned(third, northwind)
    expect firm.earlier_clients(back) == [harbour, globex] and flags(admin(), back).is_empty()
  })
}

test "a client's own details excuse another's once it's confirmed, and never hide a name" {
  with_server(() => {
    (northwind, _, globex) = three_clients()
    own = pairs(["sponsor: Derek Hale", "note: advised Globex"])
    body = json.object().put("name", "Hooli").put("details", own).finish()
    hooli = hire("Ann Lee").calls.post("/clients", body).int_at("id")
    path = cloned(bid(northwind, "Ask Derek Hale"), hooli)
    expect flags(admin(), path) == ["leftover_detail Derek Hale"]
      and flagged_client(path) == northwind

    expect admin().patch("/clients/{hooli}", `{"is_confirmed": true}`).status() == 200
    expect flags(admin(), path).is_empty()

    expect flags(admin(), edited(path, "We advised Globex")) == ["client_name Globex"]
    expect flagged_client(path) == globex and affected(globex).paths() == [path]
    expect approve(admin(), path).status() == 409

    set_details(hooli, [])
    expect flags(admin(), edited(path, "Ask Derek Hale")) == ["leftover_detail Derek Hale"]
  })
}

test "a detail is flagged in a title or any section, as it's registered today, and in no other part" {
  with_server(() => {
    (northwind, harbour, _) = three_clients()
    path = cloned(firm.new_proposal(admin(), northwind, "Kestrel"), harbour)
    _ = admin()
      .post("{path}/sections", `{"heading": "KESTREL", "text": "kestrel", "is_confidential": true}`)
    _ = firm.include_biography(admin(), path, hire("Bo Chan", biography: "Ran Kestrel."))
    expect flags(admin(), path).is_empty()

    set_details(northwind, ["programme: Kestrel"], each("details", "former_details"))
    expect flags(admin(), path)
      == ["leftover_detail Kestrel", "leftover_detail KESTREL", "leftover_detail kestrel"]
  })
}

test "a draft that was cloned before there were details is checked for them" {
  main.with_rows_before_details(
    [
      """
        insert into client (name, aliases, contact)
        values ('Northwind', array[]::text[], 'Priya Raman'), ('Harbour', array[]::text[], null)
        """,
      "insert into proposal (client_id, author_id, title, source_client_id) values (2, 1, 'priya raman', 1)",
    ],
    () => {
      expect flags(admin(), "/proposals/1") == ["leftover_detail priya raman"]
      expect approve(admin(), "/proposals/1").status() == 409
    },
  )
}

test "a detail isn't left over if it's the new client's too, or is part of one that is" {
  with_server(() => {
    (acme, globex) = fee_clients()
    moved = `{"contact": "Jo Bloggs", "address": "Unit 2, 140 Mill Road, Leeds"}`
    expect admin().patch("/clients/{globex}", moved).status() == 200
    source = new_proposal(admin(), acme, "For Jo Bloggs at 140 Mill Road, Leeds")

    made = clone_for(admin(), source, globex)
    expect made.text_at("title") == "For Jo Bloggs at Unit 2, 140 Mill Road, Leeds"
    expect made.int_at("flags.size") == 0
  })
}

// ## Names that an earlier client allows

test "the previous client's name is flagged in a section even if it's permitted, but doesn't block" {
  with_server(() => {
    acme = new_client("Acme", "named")
    source = new_proposal(admin(), acme)
    _ = write_section(admin(), source, "See acme.com.")
    _ = include_study(admin(), source, new_study(acme, "Acme grew."))
    expect firm.flags(admin(), path_of(clone_for(admin(), source, acme))).is_empty()

    path = path_of(clone_for(admin(), source, new_client("Globex")))
    expect firm.flags(admin(), path) == ["leftover_name acme"]
    expect approve(admin(), path).status() == 200
  })
}

test "a detail that's its client's alias is flagged as a name, for every earlier client" {
  with_server(() => {
    (northwind, harbour, globex) = three_clients()
    path = edited(cloned(bid(northwind, "Text"), harbour), "We advised Northwind")
    later = cloned(path, globex)
    for draft in [path, later] { expect flags(admin(), draft) == ["client_name Northwind"] }

    firm.set_reuse(northwind, "named")
    for draft in [path, later] {
      expect flags(admin(), draft) == ["leftover_name Northwind"]
      expect flagged_client(draft) == northwind
      expect approve(admin(), draft).status() == 200
    }
  })
}

// ## Accepting

test "a partner lifts a flag by accepting exactly what it found" {
  with_server(() => {
    (northwind, harbour, globex) = three_clients()
    path = edited(cloned(bid(northwind, "Text"), harbour), "A falcon is fast. Ask Derek Hale.")
    due: List<Text> = ["leftover_detail falcon", "leftover_detail Derek Hale"]
    expect flags(admin(), path) == due
    expect approve_accepting(path, ["falcon"]).status() == 409
    expect approve_accepting(path, ["Falcon", "Derek Hale"]).status() == 409

    released = approve_accepting(path, ["other", "falcon", "Derek Hale"])
    expect released.json_at("accepted") == `["falcon","Derek Hale"]`
    expect admin().get(path).json_at("accepted") == released.json_at("accepted")
    expect flags(admin(), path).is_empty()

    // What was accepted for one proposal isn't for its clones.
    again = cloned(path, each(harbour, globex))
    expect flags(admin(), again) == due and admin().get(again).json_at("accepted") == "[]"
    expect approve(admin(), again).status() == 409
  })
}

test "accepting a word doesn't let the same detail through where it's written another way" {
  with_server(() => {
    (northwind, harbour, _) = three_clients()
    path = edited(cloned(bid(northwind, "Text"), harbour), "A falcon is a falcon. We ran Falcon.")
    expect flags(admin(), path) == ["leftover_detail falcon", "leftover_detail Falcon"]
    expect approve_accepting(path, ["falcon"]).status() == 409
    expect approve_accepting(path, ["Falcon", "falcon", "Falcon"]).json_at("accepted")
      == `["Falcon","falcon"]`
  })
}

test "no acceptance gets a name released, even as a detail or inside one" {
  with_server(() => {
    (northwind, harbour, _) = three_clients()
    set_details(northwind, ["short name: Northwind", "rival: Globex", "office: Globex House"])
    found = each("Northwind", "Globex", "Globex House")
    path = edited(cloned(bid(northwind, "Text"), harbour), "We advised {found}")
    expect approve_accepting(path, ["Northwind", "Globex", "Globex House"]).text_at("code")
      == "flagged"
  })
}

test "a detail that's registered during a release either blocks it or comes after it" {
  with_server(() => {
    (northwind, harbour, _) = three_clients()
    path = cloned(bid(northwind, "We ran Kestrel"), harbour)
    seen = simulate(only: [], () => tasks.map_index(2, at => {
      if at == 0 {
        return firm.approve_revision(admin(), path, 1).status() == 200
      }

      set_details(northwind, ["programme: Kestrel"])
      admin().get(path).text_at("status") == "released"
    }))

    expect seen[0] == seen[1]
  })
}

// ## What excuses a detail, against a plain model
// Whatever is registered is cut from the text's words, so the model needn't read any prose.

table Noun | text: Str {
  ash      | "Ash"
  small    | "ash"
  elm      | "Elm"
}

// Each word comes with whether a full stop follows it.
type Line = List<(Noun, Bool)> where 2 <= it.size <= 7
type Length = Int where 1 <= it <= 3

// Clients 1 and 2 are the earlier ones, 3 is the proposal's own, and 4 is any other.
type Owner = Int where 1 <= it <= 4
type Role = current(Owner) | former(Owner) | alias(Owner) | staff

data Cut { from: u8, length: Length, role: Role }
data Place { start: Int, end: Int, role: Role, is_whole: Bool }
data Case { line: Line, cuts: [Cut; 6], is_confirmed: [Bool; 4] }

fn written(line: [(Noun, Bool)]) -> Text {
  var text = ""
  for at, (noun, has_stop) in line {
    text.add(noun.text + if at == line.size - 1 { "" } else if has_stop { ". " } else { " " })
  }

  text
}

fn Case.nouns(self, start: Int, length: Int) -> List<Text> {
  @line[start..].first_items(length).map(word => word.0.text.lower_ascii())
}

fn Case.registered(self, role: Role) -> List<Name> {
  @cuts
    .filter(cut => cut.role == role)
    .map(cut => @nouns(cut.from % @line.size, cut.length).join(" "))
}

fn Case.places(self) -> List<Place> {
  var all = List<Place>()
  for cut in @cuts {
    nouns = @nouns(cut.from % @line.size, cut.length)
    for start in 0..@line.size {
      if @nouns(start, nouns.size) != nouns { continue }
      end = start + nouns.size
      all.push(Place {
        start,
        end,
        role: cut.role,
        is_whole: not @line[start..end - 1].any(word => word.1),
      })
    }
  }

  all
}

// Returns the client that a place is flagged for.
fn Case.flagged(self, place: Place) -> Int? {
  client = match place.role {
    :current(owner) | :former(owner) if owner <= 2 => owner
    else => return none
  }

  is_excused = @places().any(other => {
    is_own = other.role is :current(3) | :alias(3) and @is_confirmed[2]
    if (other.start, other.end) == (place.start, place.end) {
      return is_own or other.role == :alias(client)
    }

    other.is_whole
      and other.start <= place.start
      and place.end <= other.end
      and (is_own
        or other.role == :staff
        or (other.role is :alias(owner) and @is_confirmed[owner - 1])
        or @flagged(other) is not none)
  })

  if is_excused { none } else { client }
}

fn Case.profile(self, id: Owner) -> Profile {
  client = Client {
    ..samples.client(id, "Client {id}", aliases: @registered(:alias(id))),
    is_confirmed: @is_confirmed[id - 1],
  }

  Profile(
    client,
    @registered(:current(id)).map(text => Detail { label: "note", text }),
    @registered(:former(id)).map(text => Detail { label: "note", text }),
  )
}

test "a detail is flagged unless one of the rules excuses it" (cases: [Case; 20]) {
  for case in cases {
    var staff = register.empty<Id<People>>()
    staff.add_all(case.registered(:staff), Id<People>(2))
    all = [case.profile(1), case.profile(2), case.profile(3), case.profile(4)]
    known = directory.register_of(all.map(profile => profile.client.value))
    found = Watch(all[..2], all[2], staff).flags(known, written(case.line), [])

    var due = Set<(Int, Text)>()
    for place in case.places() {
      if case.flagged(place) is some(client) {
        due.put((client, written(case.line[place.start..place.end])))
      }
    }

    expect found.map(flag => (flag.client_id?.value else 0, flag.found)).sorted()
      == due.keys().sorted()
  }
}
