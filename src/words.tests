test "case, accents and width make no difference" {
  expect keys("SOCIÉTÉ Ge\u{301}ne\u{301}rale") == ["societe", "generale"]
  expect keys("Ørsted Straße Ａｃｍｅ ﬁrm 𝐀𝐜𝐦𝐞") == ["orsted", "strasse", "acme", "firm", "acme"]
}

test "invisible characters don't hide a word" {
  hidden = each("\u{200b}", "\u{ad}", "\u{200d}", "\u{feff}", "\u{2060}")
  expect keys("{hidden}Ac{hidden}me{hidden} Ltd") == ["acme", "ltd"]
}

test "whatever is stuck to a name is split from it" {
  text = each("Acme's", "Acme’s", "Acmeʼs", "Acme™", "Acme¹", "Acme2024", "Acme_bid.docx", "Acme社")
  expect keys(text)[0] == "acme"
}

expect keys("Marks & Spencer") == keys("marks and\nspencer")
expect keys("トヨタの車") == ["ト", "ヨ", "タ", "の", "車"]
expect keys(" -- ").is_empty()

test "words are in order, and each is where it says" (text: Text) {
  var last_end = 0
  for word in split(text) {
    expect last_end <= word.start < word.end
    expect keys(text[word.start..word.end]) == [word.key]
    last_end = word.end
  }
}

test "a word between spaces is found, whatever is around it" (before: Text, after: Text) {
  expect keys("{before} Acme {after}").has("acme")
}

test "no character's width, and no invisible one after it, changes a text's words" {
  hidden = each("", "\u{200b}", "\u{ad}", "\u{200c}", "\u{200d}", "\u{200e}", "\u{fe0f}")
  for code in u32(0x21)..0x7f {
    narrow = Char(u8(code))
    wide = Char.of(code + 0xfee0) else panic("each has a full-width form")
    for c in [narrow, wide] {
      expect keys("P{c}{hidden}G {c}{hidden}") == keys("P{narrow}G {narrow}")
    }
  }
}

expect keys("P﹠G") == keys("P&G")
