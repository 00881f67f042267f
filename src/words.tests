test "case, accents and width make no difference" {
  expect keys("SOCIÉTÉ Ge\u{301}ne\u{301}rale") == ["societe", "generale"]
  expect keys("Ørsted Straße Ａｃｍｅ ﬁrm 𝐀𝐜𝐦𝐞") == ["orsted", "strasse", "acme", "firm", "acme"]
}

test "invisible characters don't hide a word" {
  hidden = each("\u{200b}", "\u{ad}", "\u{200d}", "\u{feff}", "\u{2060}")
  expect keys("{hidden}Ac{hidden}me{hidden} Ltd") == ["acme", "ltd"]
}

test "whatever is stuck to a name is split from it" {
  text = each("Acme's", "Acme’s", "Acmeʼs", "Acme™", "Acme¹", "Acme2024", "Acme_bid.docx", "Acme社")
  expect keys(text)[0] == "acme"
}

expect keys("Marks & Spencer") == keys("marks and\nspencer")
expect keys("トヨタの車") == ["ト", "ヨ", "タ", "の", "車"]
expect keys(" -- ").is_empty()

test "words are in order, and each is where it says" (text: Text) {
  var last_end = 0
  for word in split(text) {
    expect last_end <= word.start < word.end
    expect keys(text[word.start..word.end]) == [word.key]
    last_end = word.end
  }
}

test "a word between spaces is found, whatever is around it" (before: Text, after: Text) {
  expect keys("{before} Acme {after}").has("acme")
}
