test "an amount beside a currency is blanked" {
  (written, blanked) = each(
    ("Our fee is $40,000.", "Our fee is $[price]."),
    ("£1,250.50 a day", "£[price] a day"),
    ("40\u{a0}000,00 € net", "[price] € net"),
    ("USD1.2m or CHF 80'000", "USD[price] or CHF [price]"),
    ("2 million euros", "[price] euros"),
    ("€40k–50k, or $40 to 50 thousand", "€[price], or $[price]"),
    ("Phase 2 $500", "Phase 2 $[price]"),
    ("Phase 2 USD 500", "Phase [price] USD [price]"),
    ("**900** EUR, $.99, a 500-dollar fee", "**[price]** EUR, $.[price], a [price]-dollar fee"),
    ("500万円", "[price]円"),
  )
  expect blank_out(written) == blanked
}

test "other numbers are left alone" {
  text =
    each("12 weeks from 2027-03-01, for 1,200 staff (40%)", "Paid in euros. 12 weeks.", "$", "")
  expect blank_out(text) == text
}

test "no digit of a price is left, whatever is around it" (before: Text, after: Text) {
  if (before + after).contains("7") { return }
  price = each("$7,777.77", "77 777 EUR", "GBP 7.7m")
  expect not blank_out("{before} {price} {after}").contains("7")
}
