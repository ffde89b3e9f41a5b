import ./deal { deal }
import ./search
import ./tables {
  plain_can_force_win, play, play_swap, quiet_duel, sample_table, swap_of, table_of,
}

fn round_of(duel: Game, words: Str) -> Round { Round.new(duel, swap_of(duel, words)) }

// Returns a dealt table after these swaps, which the waiters make in turn.
fn table_after(table_number: Int, swaps: Str) -> Game {
  var duel = deal(table_number)
  play(edit duel, swaps)
  duel
}

test "a swap that wins at once is winning, and is no slip" {
  duel = sample_table()
  round = round_of(duel, "keen bold")
  expect round.grade() == :winning and round.slip() is none
  expect round.swap == swap_of(duel, "bold keen")
}

test "a losing swap is a slip if others were open" {
  duel = table_after(29, "lazed bride, lied freak")
  round = round_of(duel, "saw rack")
  expect round.grade() == :losing
  expect round.slip()
    == Slip { grade: :open, swaps: [swap_of(duel, "loop cashed"), swap_of(duel, "rack smash")] }
}

test "a losing swap is no slip if they all lose" {
  round = round_of(table_after(29, "lazed bride, lied freak, saw rack, cashed smash"), "sack snail")
  expect round.grade() == :losing and round.slip() is none
}

test "a swap that draws is open" {
  duel = table_of("hot cake, cold dye, red keen, fried rice, sweet ram, pink puck")
  expect duel.after(swap_of(duel, "dye puck")).outcome() == :drawn
  expect round_of(duel, "dye puck").grade() == :open
}

// Grades a swap as README.md defines the grades, with a search that tries every chain.
fn plain_grade(duel: Game, swap: Swap) -> Grade {
  if plain_can_force_win(duel.after(swap), :player, 5) { return :winning }
  if plain_can_force_win(duel.after(swap), :rival, 5) { :losing } else { :open }
}

fn check_every_swap(duel: Game) {
  ranked: [Grade; 3] = [:winning, :open, :losing]
  graded = duel.legal_swaps().map(swap => (swap, plain_grade(duel, swap)))
  best = ranked.first_where(grade => graded.any(pair => pair.1 == grade)) else return
  slip = Slip { grade: best, swaps: graded.filter(pair => pair.1 == best).map(pair => pair.0) }
  for (swap, grade) in graded {
    round = Round.new(duel, swap)
    expect round.grade() == grade
    expect round.slip() == if grade == best { none } else { slip }
  }
}

test "grades and slips are those of a plain search, with a dish captured by each waiter" {
  check_every_swap(
    table_of(
      each(
        "hot cake, bold pie, fed keen, ride dice, sweet ham, pink buck",
        "rot cake, hold high, red bean, fried dice, sweet ham, pink puck",
      )
    )
  )
}

test "grades and slips are those of a plain search when closing time cuts the chef's look short" {
  check_every_swap(quiet_duel(each(36, 38)))
}

// Waiters who look two swaps ahead both miss wins and walk into losses.
test "grades and slips are those of a plain search in each round of a dealt duel" {
  set_time_limit(120s)
  var duel = deal(each(0..4))
  while search.best_chain(duel, 2).first() is some(swap) {
    if duel.to_move() == :player { check_every_swap(duel) }
    play_swap(edit duel, swap)
  }
}
