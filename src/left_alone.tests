// What a clone leaves as it is, to be flagged. longer_numbers.tests and contractions.tests have the
// names that are parts of numbers and words.
import keys
import server/scenarios
import ./clients { Profile }
import ./companies { Company, register_companies }
import ./firm { admin, approve, bid, cloned, flags, text_of }
import ./main { with_server }
import ./outcomes { clone_from, flagged }
import ./samples { client }

with scenarios
with Keys, KeyChecks = firm.test_keys()

// ## Staff names

test "a client's name in a staff name is flagged, and isn't swapped" {
  with_server(() => {
    register_companies()
    emma = firm.hire("Emma Ford")
    source = bid(Company.ford.id(), "Emma Ford will lead for Ford.")
    path = cloned(source, Company.harbour.id())
    expect text_of(path) == "Emma Ford will lead for Harbour."
    expect flags(admin(), path) == ["client_name Ford"] and approve(admin(), path).status() == 409

    firm.set_reuse(Company.ford.id(), "named")
    expect flags(admin(), path) == ["leftover_name Ford"] and approve(admin(), path).status() == 200

    firm.dismiss(emma)
    later = cloned(source, Company.harbour.id())
    expect text_of(later) == "Emma Ford will lead for Harbour."
    expect flags(admin(), later) == ["departed_staff Emma Ford", "leftover_name Ford"]
  })
}

// ## Two names that touch

test "a swap doesn't join its neighbour into a word that a review can't find" {
  (text, cloned) = each(
    ("O'Neil3M", "O'Neil3M"),
    ("O'Neil\u{200b}3M", "O'Neil\u{200b}3M"),
    ("O'Neil3M400", "O'Neil3M400"),
    ("O'Neil東芝", "O'Neil東芝"),
    ("400A1Studio 360k", "400A1Studio 360k"),
    ("15%Studio 360k", "15%Studio 360k"),
    ("O'Neil/3M, Team3M, Neil3M", "O'Neil/Globex, TeamGlobex, GlobexGlobex"),
  )
  previous = client(1, "Neil", aliases: ["3M", "A1", "400", "15%", "東芝", "Studio 360"])
  expect clone_from(Profile(previous), text) == flagged(cloned)
}
