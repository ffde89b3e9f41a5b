import ./vocabulary

// The proof of `Session.respond` takes the meaning of a line from `parse`.
test parse {
  "cot hake"          => :swap("cot", "hake")
  "Hake,, COT\r"      => :swap("hake", "cot")
  "swap cot hake"     => :swap("cot", "hake")
  "swap cot"          => :swap("swap", "cot")
  "cot swap"          => :swap("cot", "swap")
  "swap swap cot"     => :swap("swap", "cot")
  "quit now"          => :swap("quit", "now")
  "rhymes cot"        => :rhymes("cot")
  "swaps"             => :list_swaps
  "hint"              => :hint
  "review"            => :review
  "review cot"        => :swap("review", "cot")
  "Retry"             => :retry(none)
  "retry, 2"          => :retry("2")
  "retry cot"         => :retry("cot")
  "retry 1 2"         => :unknown
  "swap retry 2"      => :swap("retry", "2")
  "draw"              => :offer_draw
  " DRAW, "           => :offer_draw
  "draw slake"        => :swap("draw", "slake")
  "slake draw"        => :swap("slake", "draw")
  "swap draw"         => :swap("swap", "draw")
  "draw it now"       => :unknown
  "table"             => :show_table
  " , "               => :show_table
  "help"              => :help
  "?"                 => :help
  " QUIT "            => :quit
  "cot"               => :unknown
  "swap"              => :unknown
  "cot hake ram"      => :unknown
  "swap cot hake ram" => :unknown
}

test "no word on a table can be mistaken for a command that takes a word" {
  expect vocabulary.find(each("rhymes", "retry")) is none
}
