// Runs generated work on the server and on a plain model of the spec, and compares the two. A text
// here is one word, so the model needn't search or swap prose.
import json { Json }
import keys
import server/scenarios { Reply }
import ./fields { Money }
import ./firm { admin, new_client, new_study }
import ./main { with_server }

with scenarios
with Keys, KeyChecks = firm.test_keys()

// Each has one case study, whose id is the same as its own.
table Company | id: Int | title: Str | alias: Str   | sponsor: Str {
  acme        | 1       | "Acme"     | "Roadrunner" | "Wile"
  globex      | 2       | "Globex"   | "Hammock"    | "Scorpio"
  initech     | 3       | "Initech"  | "Stapler"    | "Lumbergh"
}

table Consent | text: Str {
  named       | "named"
  anonymous   | "anonymous"
  refused     | "none"
}

type Word = plain | name(Company) | alias(Company) | sponsor(Company) | blank

// Whether a company has registered its sponsor.
type Listing = unlisted | current | former

fn Word.written(self) -> Str {
  match self {
    :plain => "Growth"
    :name(company) => company.title
    :alias(company) => company.alias
    :sponsor(company) => company.sponsor
    :blank => "[client sponsor]"
  }
}

data Piece {
  id: Int = 0,
  word: Word = :plain,
  study: (Company, Consent)? = none,
  is_priced: Bool = false,
  is_confidential: Bool = false,
  is_standard: Bool = false,
}

data Bid {
  id: Int,
  reader: Company,
  title: Word,
  pieces: List<Piece> = [],
  revision: Int = 1,
  is_released: Bool = false,
  earlier: List<Company> = [],
  accepted: List<Company> = [],
}

// A u8 picks a bid or a part. It's any bid's part, so an edit may be aimed at its source's.
type Edit =
  | retitle(Word)
  | write(Word, is_priced: Bool, is_confidential: Bool, is_standard: Bool)
  | include(Company)
  | rewrite(u8, Word)
  | mark(u8, is_standard: Bool)
  | refresh(u8)
  | remove(u8)
  | turn_around

type Action =
  | permit(Company, Consent)
  | set_alias(Company, Bool)
  | set_sponsor(Company, Bool)
  | clone(u8, Company)
  | change(u8, Edit)
  | release(u8, accept: [Company; 2])
  | delete(u8)

type Model {
  consents: [Consent; 3] = [:named; 3],
  has_alias: [Bool; 3] = [false; 3],
  sponsors: [Listing; 3] = [:unlisted; 3],
  bids: List<Bid> = [],
}

// ## The rules

fn Model.allowed(self, subject: Company, reader: Company) -> Consent {
  if subject == reader { :named } else { @consents[Int(subject)] }
}

fn Model.names(self, word: Word, company: Company) -> Bool {
  word == :name(company) or (word == :alias(company) and @has_alias[Int(company)])
}

fn Model.affects(self, company: Company, bid: Bid) -> Bool {
  allowed = @allowed(company, bid.reader)
  allowed != :named
    and (@names(bid.title, company) or bid.pieces.any(piece => {
      @names(piece.word, company)
        or piece.study is some((subject, version)) and subject == company and version != allowed
    }))
}

fn Model.is_left_over(self, company: Company, bid: Bid) -> Bool {
  bid.earlier.has(company)
    and @sponsors[Int(company)] != :unlisted
    and (bid.title == :sponsor(company)
      or bid.pieces.any(piece => piece.study is none and piece.word == :sponsor(company)))
}

fn Model.can_release(self, bid: Bid, accept: [Company]) -> Bool {
  bid.title != :blank
    and bid.pieces.all(piece => piece.word != :blank)
    and Company.all.all(company => {
      not @affects(company, bid) and (accept.has(company) or not @is_left_over(company, bid))
    })
}

fn Model.study(self, subject: Company, reader: Company) -> Piece? {
  version = @allowed(subject, reader)
  if version == :refused { return none }
  Piece {
    study: (subject, version),
    word: if version == :named { :alias(subject) } else { :plain },
  }
}

fn Model.swapped(self, word: Word, previous: Company, reader: Company) -> Word {
  if previous != reader and @names(word, previous) { return :name(reader) }
  is_detail =
    previous != reader and word == :sponsor(previous) and @sponsors[Int(previous)] != :unlisted
  if not is_detail and word != :blank { return word }
  if @sponsors[Int(reader)] == :current { :sponsor(reader) } else { :blank }
}

fn Model.carried(self, piece: Piece, previous: Company, reader: Company) -> Piece? {
  if piece.study is some((subject, _)) { return @study(subject, reader) }
  if piece.is_confidential { return none }
  if piece.is_standard { return Piece { word: piece.word, is_standard: true } }
  Piece { word: @swapped(piece.word, previous, reader) }
}

// ## Taking a step on both

fn Bid.path(self) -> Text { "/proposals/{@id}" }

fn Model.act(edit self, action: Action) {
  match action {
    :permit(company, consent) => {
      firm.set_reuse(company.id, consent.text)
      @consents[Int(company)] = consent
    }
    :set_alias(company, is_set) => {
      aliases: List<Str> = if is_set { [company.alias] } else { [] }
      body = json.object().put("aliases", aliases).finish()
      expect admin().patch("/clients/{company.id}", body).status() == 200
      @has_alias[Int(company)] = is_set
    }
    :set_sponsor(company, is_set) => {
      pair = "sponsor: {company.sponsor}"
      listed: List<Str> = if is_set { [pair] } else { [] }
      firm.set_details(company.id, listed)
      edit listing = @sponsors[Int(company)]
      if is_set { listing = :current } else if listing == :current { listing = :former }
    }
    :clone(pick, reader) => @bids.push(@clone_of(@bids[pick % @bids.size], reader))
    :change(pick, change) => {
      at = pick % @bids.size
      var bid = Bid { ..@bids[at], revision: @bids[at].revision + 1 }
      (reply, expected) = @send(edit bid, change)
      expect reply.status() == if bid.is_released { 409 } else { expected }
      if reply.status() < 300 { @bids[at] = bid }
    }
    :release(pick, accept) => {
      at = pick % @bids.size
      bid = @bids[at]
      is_due = not bid.is_released and @can_release(bid, accept)
      expect firm.approve_accepting(bid.path(), accept.map(company => company.sponsor)).status()
        == if is_due { 200 } else { 409 }
      if is_due {
        var accepted = accept.filter(company => @is_left_over(company, bid))
        accepted.dedup()
        @bids[at] = Bid { ..bid, is_released: true, accepted }
      }
    }
    :delete(pick) => if @bids.size > 1 {
      at = pick % @bids.size
      expect admin().delete(@bids[at].path()).status()
        == if @bids[at].is_released { 409 } else { 204 }
      if not @bids[at].is_released { @bids.remove(at) }
    }
  }
}

fn Model.clone_of(self, source: Bid, reader: Company) -> Bid {
  made = firm.clone_for(admin(), source.path(), reader.id)
  var pieces = source.pieces.filter_map(piece => @carried(piece, source.reader, reader))
  for at, edit piece in pieces { piece.id = made.int_at("parts.{at}.id") }
  var earlier = copy source.earlier
  earlier.push_unique(source.reader)
  earlier.retain(company => company != reader)
  Bid {
    id: made.int_at("id"),
    reader,
    title: @swapped(source.title, source.reader, reader),
    pieces,
    earlier,
  }
}

// Sends an edit, and makes it in `bid`. Returns the reply, and the status that a draft should give.
fn Model.send(self, edit bid: Bid, change: Edit) -> (Reply, Int) {
  path = bid.path()
  match change {
    :retitle(word) => {
      bid.title = word
      (admin().patch(path, json.object().put("title", word.written()).finish()), 200)
    }
    :write(word, is_priced, is_confidential, is_standard) => {
      var body = json.object().put("heading", "Offer").put("text", word.written())
      if is_priced { body = body.put("price", 500) }
      if is_standard { body = body.put("is_standard", true) }
      reply = admin().post("{path}/sections", body.put("is_confidential", is_confidential).finish())
      bid.add(Piece { word, is_priced, is_confidential, is_standard }, reply)
      (reply, 201)
    }
    :include(subject) => {
      reply = firm.include_study(admin(), path, subject.id)
      bid.add(@study(subject, bid.reader) else return (reply, 409), reply)
      (reply, 201)
    }
    :rewrite(pick, word) => {
      (id, at) = @part(bid, pick)
      reply = admin().patch("{path}/parts/{id}", json.object().put("text", word.written()).finish())
      bid.pieces[at else return (reply, 404)].word = word
      (reply, 200)
    }
    :mark(pick, is_standard) => {
      (id, at) = @part(bid, pick)
      reply =
        admin().patch("{path}/parts/{id}", json.object().put("is_standard", is_standard).finish())
      edit piece = bid.pieces[at else return (reply, 404)]
      piece.is_standard = is_standard
      (reply, if is_standard and piece.study is not none { 400 } else { 200 })
    }
    :refresh(pick) => {
      (id, found) = @part(bid, pick)
      reply = admin().post("{path}/parts/{id}/refresh", "")
      at = found else return (reply, 404)
      (subject, _) = bid.pieces[at].study else return (reply, 400)
      fresh = @study(subject, bid.reader) else return (reply, 409)
      bid.pieces[at] = Piece { ..fresh, id }
      (reply, 200)
    }
    :remove(pick) => {
      (id, at) = @part(bid, pick)
      reply = admin().delete("{path}/parts/{id}")
      bid.pieces.remove(at else return (reply, 404))
      (reply, 204)
    }
    :turn_around => {
      bid.pieces.reverse()
      body = json.object().put("part_ids", bid.pieces.map(piece => piece.id)).finish()
      (admin().put("{path}/order", body), 204)
    }
  }
}

fn Bid.add(edit self, piece: Piece, reply: Reply) {
  if reply.status() == 201 { @pieces.push(Piece { ..piece, id: reply.int_at("id") }) }
}

// Returns a part's id, and its position if it's one of `bid`'s.
fn Model.part(self, bid: Bid, pick: u8) -> (Int, Size?) {
  all = bid.pieces + @bids.flat_map(other => other.pieces)
  id = if all.is_empty() { 1 } else { all[pick % all.size].id }
  (id, bid.pieces.find_where(piece => piece.id == id))
}

// ## Comparing

data ShownPart is Json {
  id: Int,
  text: Text,
  version: Text?,
  price: Money?,
  is_confidential: Bool,
  is_standard: Bool,
}

data ShownBid is Json {
  title: Text,
  status: Text,
  revision: Int,
  earlier_client_ids: List<Int>,
  accepted: List<Text>,
  parts: List<ShownPart>,
}

fn Bid.shown(self) -> ShownBid {
  ShownBid {
    title: @title.written(),
    status: if @is_released { "released" } else { "draft" },
    revision: @revision,
    earlier_client_ids: @earlier.map(company => company.id),
    accepted: @accepted.map(company => "{company.sponsor}"),
    parts: @pieces.map(piece => ShownPart {
      id: piece.id,
      text: piece.word.written(),
      version: piece.study.map(((_, version)) => "{version.text}"),
      price: if piece.is_priced { 500 } else { none },
      is_confidential: piece.is_confidential,
      is_standard: piece.is_standard,
    }),
  }
}

fn Model.compare(self) {
  for bid in @bids {
    expect json.decode<ShownBid>(admin().get(bid.path()).body) == bid.shown()
    flagged = firm.flags(admin(), bid.path())
    for company in Company.all {
      expect flagged.has("leftover_detail {company.sponsor}")
        == (@is_left_over(company, bid) and not bid.accepted.has(company))
    }
  }

  for company in Company.all {
    due = @bids.filter(bid => not bid.is_released and @affects(company, bid))
    expect firm.all_affected(company.id, limit: 2).paths() == due.map(bid => bid.path())
  }
}

// Each round also makes an edit, since there are about as many kinds of those as of everything
// else.
type Rounds = List<(Action, u8, Edit)> where 4 <= it.size <= 10

test "the server agrees with a plain model of the spec" (rounds: Rounds) {
  set_time_limit(120s)
  with_server(() => {
    for company in Company.all {
      expect new_study(new_client(company.title, "named"), company.alias, "Growth") == company.id
    }

    _ = firm.new_proposal(admin(), Company.acme.id, "Acme")
    var model = Model { bids: [Bid { id: 1, reader: :acme, title: :name(:acme) }] }
    model.act(:change(0, :write(:alias(:acme), true, false, false)))
    model.act(:change(0, :include(:initech)))
    model.act(:change(0, :write(:sponsor(:acme), false, false, false)))
    model.act(:clone(0, :globex))
    model.act(:change(0, :write(:name(:acme), true, false, is_standard: true)))
    model.act(:set_sponsor(:acme, true))

    for (action, pick, change) in rounds {
      model.act(action)
      model.act(:change(pick, change))
      model.compare()
    }
  })
}
