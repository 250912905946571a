test Command.parse {
  " Hint "         => :hint
  "hint me"        => :unknown
  "  "             => :show
  "C2"             => :slide("c2")
  "c2 c5"          => :unknown
  " TRY \t C2 zz " => :imagine("c2 zz")
  "try "           => :unknown
  "tryc2"          => :slide("tryc2")
}
