// Clients whose names and details are easily confused with other words, for the scenes that share
// them.
import ./firm { admin, bid, cloned, new_client, set_details }

pub table Company | title: Str {
  globex          | "Globex"
  harbour         | "Harbour"
  oscorp          | "Oscorp"
  haven           | "Haven"
  t_mobile        | "T-Mobile"
  d_link          | "D-Link"
  ford            | "Ford"
  three_m         | "3M"
  m_and_s         | "M&S"
  h_and_s         | "H&S"
  b_and_s         | "B&S"
  kings           | "King's College London"
  rolls_royce     | "Rolls-Royce plc"
  morgan          | "J.P. Morgan"
  smith           | "WH Smith"
  hospital        | "St Marys Hospital"
  philips         | "Philips NV"
  hsbc            | "H.S.B.C."
  i_t             | "I.T."
  shell           | "Shell"
  lloyds          | "Lloyd's"
  register        | "Lloyd’s Register"
}

pub fn Company.id(self) -> Int { Int(self) + 1 }

// Only Lloyd’s Register allows reuse.
pub fn register_companies() {
  for company in Company.all {
    expect new_client(company.title, if company == :register { "named" } else { "none" })
      == company.id()
  }

  for (company, change) in [
    (Company.globex, `{"contact": "Sam Roe", "address": "9 Elm Street"}`),
    (Company.kings, `{"contact": "Siobhan O'Brien", "address": "1 St John's Road, Leeds"}`),
    (Company.rolls_royce, `{"contact": "Anne-Marie Dale"}`),
  ] {
    expect admin().patch("/clients/{company.id()}", change).status() == 200
  }

  set_details(Company.oscorp.id(), [
    "first name: Don", "sponsor: Neil", "headcount: 400", "discount: 15%",
  ])
  set_details(Company.harbour.id(), [
    "first name: Tom", "sponsor: Ann", "headcount: 75", "discount: 10%",
  ])
}

// Returns the path of a new draft with one section.
pub fn draft(reader: Company, text: Str) -> Text { bid(reader.id(), text) }

// Clones a new bid with one section, and returns the clone's path.
pub fn cloned_from(
  previous: Company,
  reader: Company,
  text: Str,
  price: Int? = none,
  is_standard: Bool = false,
) -> Text {
  cloned(bid(previous.id(), text, price, is_standard), reader.id())
}
