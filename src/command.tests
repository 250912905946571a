test Command.parse {
  " Hint "         => :hint
  "hint me"        => :unknown
  "  "             => :show
  "REVIEW"         => :review
  "review 3"       => :unknown
  " FLIP "         => :flip
  "flip 1"         => :unknown
  "C2"             => :slide("c2")
  "c2 c5"          => :unknown
  " TRY \t C2 zz " => :imagine("c2 zz")
  "try "           => :unknown
  "tryc2"          => :slide("tryc2")
}

test "back takes one number, of digits that are worth at least 1" {
  expect Command.parse("Back") == :back(1) and Command.parse(" back   12 ") == :back(12)
  expect Command.parse("back {"0".repeat(40)}2") == :back(2)
  expect Command.parse("back {"9".repeat(40)}") is :back(turns) and turns > 30
  for count in ["0", "000", "-1", "+1", "1.0", "1_0", "1 2", "two", "{"9".repeat(40)}x"] {
    expect Command.parse("back {count}") == :unknown
  }
}
