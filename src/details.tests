fn blanks(text: Str) -> List<Text> { blanks_in(text).map(span => "{text[span.start..span.end]}") }

expect blanks("é[client a][client first name], [client [client b]]")
  == ["[client a]", "[client first name]", "[client b]"]

test "a blank has just a label after its first word" {
  expect blanks("[client {"a".repeat(40)}]").size == 1
  for label in ["", "A", "a 2", " a", "a ", "a  b", "é", "a".repeat(41)[..]] {
    expect blanks("[client {label}]").is_empty()
  }

  expect blanks("[client a [Client a] [clients] [client").is_empty()
}

test "a blank takes the first detail with its label, and stays if there's none" {
  all = [Detail { label: "chair", text: "Jo" }, Detail { label: "chair", text: "Sam" }]
  expect filled_in("[client chair], [client chairs], [price]", all)
    == "Jo, [client chairs], [price]"
}
