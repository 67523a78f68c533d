test without_footnotes {
  ", "           => ", "
  ".[3] "        => ". "
  ".12 "         => ". "
  ".³,⁴ "        => ". "
  " [1], [2]. "  => ". "
  ",5[3]⁽⁷⁾ "    => ", "
  "[3]"          => " "
  " –[3]"        => " – "
  "[3].[4].[5] " => " . . "
}
