// Sums of money, as they're written on the page.

pub fn dollars(amount: Int) -> Text {
  "{if amount < 0 { "−" } else { "" }}${amount.abs().with_commas()}"
}

pub fn signed(amount: Int) -> Text {
  if amount > 0 { "+{dollars(amount)}" } else { dollars(amount) }
}

expect [-1200, 0, 5].map(signed) == ["−$1,200", "$0", "+$5"]
