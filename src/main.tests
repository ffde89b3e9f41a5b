// These tests run the real main on a simulated machine.
import server/scenarios { becomes_true, run_command, start_command }
import ./answers { agreed, cant_take, declined, ending_prompt, needs_equal_scores, swap_prompt }
import ./tables { split_swaps }

fn with_tool(scene: fn()) { scenarios.run(main, autostart: false, scene) }

// Someone who types at the program. Each answer comes from a fresh run on all the lines so far,
// because `stet test --thorough` tries damaged copies of input only if it's given all at once.
type Player { arguments: Text, typed: List<Text> = [] }

fn with_player(arguments: Str, scene: fn(edit Player)) {
  with_tool(() => {
    var player = Player { arguments }
    scene(edit player)
  })
}

// Types the lines, and returns the answer to each, without its prompt.
fn Player.answers_to(edit self, lines: [Text]) -> List<Text> {
  @typed.extend(lines)
  run = run_command(@arguments, input: @typed.join("\n") + "\n")
  expect run.exit_code == 0
  output = run.stdout.replace(ending_prompt, swap_prompt)
  printed = output.split_text("\n{swap_prompt}").list()
  expect printed.last() == "You hang up your apron. Nood gight!\n"
  answers = printed[1..printed.size - 1]  // The greeting comes first.
  expect answers.size == @typed.size
  answers.last_items(lines.size).map(answer => "{answer}")
}

fn Player.says(edit self, line: Str) -> Text { @answers_to([copy line])[0] }

// Types swaps that have to be accepted. Gaston replies to each.
fn Player.plays(edit self, swaps: Str) {
  lines = split_swaps(swaps)
  for at, answer in @answers_to(lines) { expect answer.starts_with("\nYou swap {lines[at]} -> ") }
}

// Returns the text of a review with these lines.
fn review_of(lines: [Str]) -> Text { "The chef goes over your swaps:\n  " + lines.join("\n  ") }

// Loses at table 29 in three rounds.
const short_loss = "lazed bride, saw rack, sack snail"

type Drawn = Int where 0 <= it < 1_000_000

// ---- Options ----

test "--help lists the options, and starts no duel" with scenarios {
  with_tool(() => {
    help = run_command(each("--help", "-h", "--table 4 --help"))
    expect help.exit_code == 0 and help.stderr == ""
    expect help.stdout.lines() == [
      "usage: waiters [options]",
      "A word duel: swap opening sounds to turn a rival waiter's dishes into your diners' orders.",
      "  --level NAME  how far ahead Gaston looks: 1, 3 or 5 swaps "
        + "(one of trainee, waiter, maitre) (waiter by default)",
      "  --poker-face  Gaston keeps the chain that he has in mind to himself",
      "  --table N     play table number N, and not a random one",
      "  -h, --help",
    ]
  })
}

test "a wrong option exits with 2" with scenarios {
  with_tool(() => {
    expect run_command(each("--level chef", "--table x", "extra")).exit_code == 2
  })
}

test "a wrong option is explained on standard error" with scenarios {
  with_tool(() => {
    wrong = run_command("--table x")
    expect wrong.stderr == "waiters: --table has to be an integer (see --help)\n"
    expect wrong.stdout == ""
  })
}

test "a wrong level is answered with the right ones" with scenarios {
  with_tool(() => {
    wrong = run_command("--level chef")
    expect wrong.exit_code == 2 and wrong.stdout == ""
    expect wrong.stderr
      == "waiters: --level has to be one of trainee, waiter, maitre (see --help)\n"
  })
}

test "--level sets how long the rival's chain is" with scenarios {
  (level, muttered) = each(("trainee", 0), ("waiter", 2), ("maitre", 4))
  with_tool(() => {
    output = run_command("--table 4 --level {level}", input: "treat swilled\n").stdout
    lines = output.lines()
    expect lines[0] == "THE SPOONERISM WAITERS: table 4, against Gaston the {level}"
    expect lines.count(line => line.starts_with("  you: ") or line.starts_with("  Gaston: "))
      == muttered
  })
}

test "with a poker face, the rival makes the same swap and hides his chain" with scenarios {
  with_tool(() => {
    open = run_command("--table 4", input: "treat swilled\n").stdout
    hidden = run_command("--table 4 --poker-face", input: "treat swilled\n").stdout
    expect [open, hidden].all(text => text.contains("Gaston swaps hazed brash -> braised hash."))
    expect open.contains("you: craw slack") and not hidden.contains("you: craw slack")
  })
}

// ---- Input and output ----

test "the program shows the table before it waits, and answers each line as it comes"
    with scenarios {
  with_tool(() => {
    process = start_command("--table 1")
    expect becomes_true(1s, () => process.stdout().contains("Round 1 of 20"))
    process.type_text("no such\n")
    expect becomes_true(1s, () => process.stdout().contains("There's no \"no\" on the table."))
    process.type_text("quit\n")
    expect process.wait_for_exit(1s) == 0
  })
}

test "the end of the input is the same as quit" with scenarios {
  with_tool(() => {
    expect run_command("--table 1", input: "") == run_command("--table 1", input: "quit\nhelp\n")
  })
}

test "the program exits with 1 if its output is closed in the middle of a duel" with scenarios {
  with_tool(() => {
    process = start_command("--table 4")
    expect becomes_true(1s, () => process.stdout().contains("Your swap?"))
    process.close_output()
    process.type_text("treat swilled\n")
    expect process.wait_for_exit(1s) == 1
    expect process.stderr() == "waiters: \"standard output\": it's closed\n"
  })
}

// ---- Random tables ----

test "a random table can be played again by its number" with scenarios {
  with_tool(() => {
    first = run_command("", input: "")
    number = first.stdout.words().get(4) else panic("no heading")
    expect run_command("--table {number.trim_suffix(",")}", input: "") == first
  })
}

test "random tables differ" with scenarios {
  with_tool(() => {
    expect run_command("", input: "").stdout != run_command("", input: "").stdout
  })
}

test "a table that can make \"teen\", \"trash\" or \"scum\" never comes up at random"
    with scenarios {
  with_tool(() => {
    for number in [65830, 911124, 5737, 999_999] { Random.below.answer_next(number) }
    expect run_command("", input: "") == run_command("--table 999999", input: "")
  })
}

test "a number that's drawn is kept unless its table has a risky word's two sounds" (first: Drawn)
    with scenarios {
  with_tool(() => {
    // These are a run of numbers because most tables are kept.
    for number in first..min(first + 8, 1_000_000) {
      numbered = run_command("--table {number}", input: "")
      is_ruled_out = [("t-", "-een"), ("tr-", "-ash"), ("sk-", "-umb")].any(((opening, ending)) => {
        sounds = numbered.stdout.replace("(", " ").replace(")", " ").words().list()
        sounds.any(shown => shown.starts_with(opening))
          and sounds.any(shown => shown.ends_with(ending))
      })

      Random.below.answer_next(number)
      if is_ruled_out { Random.below.answer_next(999_999) }
      expect run_command("", input: "")
        == if is_ruled_out { run_command("--table 999999", input: "") } else { numbered }
    }

    expect Random.below.calls.all(call => call.args.n == 1_000_000)
  })
}

test "a table that's ruled out is still dealt by its number, and allows the same swaps"
    with scenarios {
  with_player("--table 5737", (edit player) => {
    expect player.says("table").contains("\n  plaque trash   (pl-ack tr-ash)   ->  black hash ")
    expect player.says("plaque blot").starts_with("\nYou swap plaque blot -> black plot.\n")
  })
}

// ---- Playing a duel ----

test "`swaps` lists the swaps that are allowed now, and marks a capture" with scenarios {
  with_player("--table 7 --poker-face", (edit player) => {
    player.plays("rink stout")
    expect player.says("swaps").lines() == [
      "  stink roughed -> rink stuffed (stuffed wrap for Gaston)",
      "  bale dye -> dale buy",
      "  bale treat -> trail beet",
      "  bale snout -> snail bout",
      "  bale free -> frail bee",
      "  bale roughed -> rail buffed",
      "  glide braised -> bride glazed",
      "  glide free -> fried glee",
      "  dye pipped -> pie dipped",
      "  braised free -> phrased brie",
      "  treat pipped -> peat tripped",
      "  paw roughed -> raw puffed",
      "  snout pipped -> pout snipped",
      "  snout roughed -> rout snuffed",
      "  pipped roughed -> ripped puffed",
    ]
  })
}

test "odd lines get the help, the list of commands or a harmless quotation" with scenarios {
  with_player("--table 4", (edit player) => {
    expect player.says("?") == player.says("help")
    expect player.says("rhymes orange")
      == `"orange" isn't in the vocabulary, or is spelled another way there.`
    expect player.says("RHYMES, Pair")
      == `"pair" isn't in the vocabulary, or is spelled another way there.`
    expect player.says("treat").starts_with("Type two words from the table, or one of these:\n")
    expect player.says("\u{1b}c craw") == "There's no \"\u{fffd}c\" on the table."
  })
}

test "each list of the commands has `review`, `retry` and `draw` above `table`" with scenarios {
  with_tool(() => {
    listed = """
        rhymes WORD  list the vocabulary's words with that ending
        review       go over your swaps with the chef
        retry N      after a duel, play again from round N
        draw         offer Gaston a draw
        table        show the table again
      """
    expect run_command("--table 4", input: "help\none two three\n").stdout.count(listed) == 3
  })
}

test "the sounds of \"tarred\" are written -arred, on the table and in `rhymes`" with scenarios {
  with_player("--table 85", (edit player) => {
    expect player.says("table").lines()[5..] == [
      "YOUR DISHES                             HIS DINERS WANT",
      "  hashed blip    (h-ashed bl-ip)    ->  smashed dip       (sm-ashed d-ip)",
      "  tarred smelly  (t-arred sm-elly)  ->  charred jelly     (ch-arred j-elly)",
      "  chew sod       (ch-oo s-od)       ->  blue cod          (bl-oo k-od)",
    ]
    expect player.says("rhymes hard").lines() == [
      "bard (b-arred)      charred (ch-arred)  guard (g-arred)",
      "hard (h-arred)      jarred (j-arred)    card (k-arred)",
      "lard (l-arred)      marred (m-arred)    shard (sh-arred)",
      "scarred (sk-arred)  sparred (sp-arred)  starred (st-arred)",
      "tarred (t-arred)    yard (y-arred)",
    ]
  })
}

test "the sounds of \"come\" are written -umb, on the table and in `rhymes`" with scenarios {
  with_player("--table 424 --poker-face", (edit player) => {
    expect player.says("table")
      .contains("\n  brew come      (br-oo k-umb)     ->  blue plum         (bl-oo pl-umb)\n")
    expect player.says("bake come")
      .contains("\n  brew bum       (br-oo b-umb)     ->  blue plum         (bl-oo pl-umb)\n")
    expect player.says("rhymes plum").lines()[..4] == [
      "bum (b-umb)      chum (ch-umb)  dumb (d-umb)",
      "drum (dr-umb)    gum (g-umb)    glum (gl-umb)",
      "hum (h-umb)      come (k-umb)   crumb (kr-umb)",
      "mum (m-umb)      numb (n-umb)   plum (pl-umb)",
    ]
  })
}

// ---- Refused swaps ----

test "when neither result is a word, the refusal begins with the word typed first" with scenarios {
  with_player("--table -5", (edit player) => {
    expect player.says("wink chart") == cant_take("wink", "chart")
    expect player.says("chart wink") == cant_take("chart", "wink")
  })
}

test "when one result isn't a word, the refusal begins with its ending's word" with scenarios {
  with_player("--table 1", (edit player) => {
    expect player.says("rick dam") == cant_take("rick", "dam")
    expect player.says("dam rick") == cant_take("rick", "dam")
  })
}

test "a refusal spells the words as the table does, however they were typed" with scenarios {
  with_player("--table 59", (edit player) => {
    expect player.says("SWAP Fail, STUCK") == cant_take("stuck", "fail")
  })
}

test "a refusal names the words as they stand now, and `rhymes` shows sounds" with scenarios {
  var first_round = ""
  with_player("--table 4", (edit player) => { first_round = player.says("treat swilled") })
  with_player("--table 4", (edit player) => {
    expect player.says("craw treat") == cant_take("craw", "treat")
    expect player.says("treat swilled") == first_round
    expect player.says("trilled chart") == cant_take("chart", "trilled")
    expect player.says("sweet tail") == cant_take("tail", "sweet")
    expect player.says("rhymes craw").lines() == [
      "draw (dr-aw)  flaw (fl-aw)    jaw (j-aw)",
      "caw (k-aw)    claw (kl-aw)    craw (kr-aw)",
      "law (l-aw)    maw (m-aw)      gnaw (n-aw)",
      "paw (p-aw)    raw (r-aw)      saw (s-aw)",
      "slaw (sl-aw)  straw (str-aw)  thaw (th-aw)",
      "yaw (y-aw)",
    ]
  })
}

test "a repeated table, a shared opening and a missing word each have their own refusal"
    with scenarios {
  with_player("--table 4 --poker-face", (edit player) => {
    player.plays("treat swilled")
    expect player.says("braised hash") == "That would repeat an earlier table."
    expect player.says("dosed dosed")
      == "Those open with the same sound, so the table wouldn't change."
    expect player.says("treat tail") == `There's no "treat" on the table.`
  })
}

test "a dish that I give to Gaston is served, and its words can't be swapped" with scenarios {
  with_player("--table 7 --poker-face", (edit player) => {
    player.plays("rink stout")
    expect player.says("stink roughed")
      .contains("\n  A gift! Gaston smirks, and serves the stuffed wrap!\n")
    for line in ["stuffed paw", "bale wrap"] {
      expect player.says(line) == "The stuffed wrap has been served, and is gone."
    }
  })
}

// ---- The end of a duel ----

test "Gaston can win with a swap that also gives me a dish" with scenarios {
  with_player("--table 6847", (edit player) => {
    expect player.says("link poo").contains("\n  Gaston captures and serves the pink plum!\n")
    expect player.says("jeer belly").lines() == [
      "",
      "You swap jeer belly -> beer jelly.",
      "  Menu: blight beer, dot reek, billed lip, head chatter, loo jelly",
      "Gaston swaps blight loo -> light blue.",
      "  Menu: light beer, dot reek, billed lip, head chatter, blue jelly",
      "  A gift! Gaston winces as you serve the light beer!",
      "  Gaston captures and serves the blue jelly!",
      "",
      "Service is over. Served: you 1, Gaston 2.",
      `Gaston wins. "Let me sew you to your sheet," he purrs.`,
    ]
  })
}

test "a gift each way can leave two dishes each, which is a draw" with scenarios {
  with_player("--table 67771 --poker-face", (edit player) => {
    player.plays("bard cherry")
    expect player.says("think pick").lines() == [
      "",
      "You swap think pick -> pink thick.",
      "  Menu: charred jail, pink berry, beamed spruce, staked gout, brown cam, thick tea",
      "  You capture and serve the pink berry!",
      "  A gift! Gaston smirks, and serves the thick tea!",
      "Gaston swaps jail cam -> kale jam.",
      "  Menu: charred kale, beamed spruce, staked gout, brown jam",
      "  A gift! Gaston winces as you serve the charred kale!",
      "  Gaston captures and serves the brown jam!",
      "",
      "Service is over. Served: you 2, Gaston 2.",
      "It's a draw. You hake shands, and split the tips.",
    ]
    expect player.says("review") == review_of(["1. bard cherry: open", "2. think pick: open"])
  })
}

test "running out of swaps with equal scores is a draw" with scenarios {
  with_player("--table 164915 --poker-face", (edit player) => {
    player.plays("willed cheat")
    expect player.says("stole rake").lines().last_items(2) == [
      "No swap is left. Served: you 1, Gaston 1.",
      "It's a draw. You hake shands, and split the tips.",
    ]
    expect player.says("review") == review_of(["1. willed cheat: open", "2. stole rake: open"])
  })
}

test "running out of swaps with a lead is a win, which the review sees coming" with scenarios {
  with_player("--table 103480 --level trainee --poker-face", (edit player) => {
    player.plays("sane plied, lean sea, grime lane, gashed loose, lashed mime, seemed craw")
    player.plays("plea fried")
    expect player.says("hint").lines() == [
      "The chef whispers a chain:",
      "  you: sane plied -> plain side (plain goose for you)",
      "    plain goose, steamed stole, green free, side craw, sloughed brake",
    ]
    expect player.says("swaps").lines() == [
      "  sane steamed -> stain seemed",
      "  sane stole -> stain sole",
      "  sane green -> grain scene",
      "  sane plied -> plain side (plain goose for you)",
      "  sane brake -> brain sake",
    ]
    expect player.says("sane green").lines().last_items(2) == [
      "No swap is left. Served: you 1, Gaston 0.",
      `You win! Gaston hangs up his apron. "A blushing crow," he mutters.`,
    ]
    expect player.says("review") == review_of([
      "1. sane plied: open",
      "2. lean sea: open",
      "3. grime lane: open",
      "4. gashed loose: open",
      "5. lashed mime: open",
      "6. seemed craw: open",
      "  A slip! Better (winning): stain brake, seemed stole, plea fried",
      "7. plea fried: winning",
      "8. sane green: winning",
    ])
  })
}

test "the verdict is followed by a prompt, and then quit or the input's end" with scenarios {
  with_tool(() => {
    input = split_swaps(short_loss).join("\n") + each("\n", "\nquit\nhelp\n")
    run = run_command("--table 29", input: input)
    expect run.exit_code == 0
    expect run.stdout.lines().last_items(4) == [
      "Service is over. Served: you 1, Gaston 2.",
      `Gaston wins. "Let me sew you to your sheet," he purrs.`,
      "What now? (review, retry, or quit)",
      "You hang up your apron. Nood gight!",
    ]
  })
}

test "a duel that's over can be looked at and reviewed, but not played" with scenarios {
  ending = """
    Service is over. Served: you 1, Gaston 2.
    Gaston wins. "Let me sew you to your sheet," he purrs.
    """
  with_player("--table 29", (edit player) => {
    player.plays(short_loss)
    for line in ["hot cake", "swap hot cake", "swaps", "hint"] {
      expect player.says(line) == "The duel is over."
    }

    expect player.says("table") == ending
    expect player.says("") == ending
    expect player.says("review") == review_of([
      "1. lazed bride: open",
      "2. saw rack: losing",
      "  A slip! Better (open): loop cashed, rack smash",
      "3. sack snail: losing",
    ])
  })
}

// ---- Reviews ----

test "a review during a duel writes each swap as `swaps` had it" with scenarios {
  with_player("--table 4", (edit player) => {
    expect player.says("review") == "You haven't swapped yet."
    player.plays("snout tail, slack blow, hash dosed, craw slash")
    expect player.says("review") == review_of([
      "1. tail snout: open",
      "2. slack blow: open",
      "3. hash dosed: open",
      "4. craw slash: open",
      "  A slip! Better (winning): teat swilled",
    ])
  })
}

test "a slip's line has every swap with the best grade, in order" with scenarios {
  with_player("--table 10", (edit player) => {
    player.plays("boast topped, coiled bopped, stead rock")
    expect player.says("review") == review_of([
      "1. boast topped: open",
      "2. coiled bopped: open",
      "3. stead rock: losing",
      "  A slip! Better (open): stead won, stead drought, chipped tried, chipped rock, "
        + "toast bite, toast copped, tried bite, tried drought, won rock, bite copped",
    ])
  })
}

test "closing time counts in a review, and with no slip `retry` goes to round 1" with scenarios {
  first_nineteen = """
    won billed, done bum, keen lick, thorn bum, lipped drake, dripped willed, won born,
    dipped lime, keen lake, dean lipped, hate lake, bean won, chick lime, hick thigh, keen lake,
    wick thorn, dipped won, hate lick, wean late
    """
  with_player("--table 33 --poker-face", (edit player) => {
    player.plays(first_nineteen)
    ending = player.says("weight done")
    expect ending.contains("The kitchen is closing.")

    review = player.says("review").lines()
    expect review.size == 21
    for at, swap in split_swaps("{first_nineteen}, weight done") {
      round = at + 1
      expect review[round] == "  {round}. {swap}: {if round <= 17 { "open" } else { "losing" }}"
    }

    expect player.says("retry 20")
      .starts_with("Back to round 20.\nRound 20 of 20. Served: you 0, Gaston 1.\n")
    expect player.says("weight done") == ending
    expect player.says("retry").starts_with("Back to round 1.\n")
  })
}

// test/long_reviews.py times this one.
test "a long duel of unpunished slips has its grades and its better swaps" with scenarios {
  set_time_limit(120s)
  swaps = """
    line wed, tram led, dripped rye, ripped weight, rye drip, wide dram, wham lie, lied dripped,
    drip doubt, dyed tread, roast dare, lipped pear, dram why, rate pear, lied drought,
    dripped why, pate rip, dram lout, wham rare, lied dripped
    """
  with_player("--table 32547 --level trainee", (edit player) => {
    player.plays(swaps)
    review = player.says("review").lines()
    for at, swap in split_swaps(swaps) {
      grade = if [1, 4, 9, 12].has(at + 1) { "open" } else { "losing" }
      expect review.has("  {at + 1}. {swap}: {grade}")
    }

    slips = review.filter(line => line.starts_with("    A slip! Better (open): "))
    expect slips.map(line => line.count(", ") + 1) == [21, 9, 11, 11, 9, 10, 20, 16, 7, 7, 7]
    expect review.size == 21 + slips.size
  })
}

// ---- Retries ----

test "a missed win can be retried, and won by the hints" with scenarios {
  with_player("--table 4 --poker-face", (edit player) => {
    player.plays(
      "snout tail, slack blow, hash dosed, craw slash, crash dough, heat slow, sleet hash"
    )
    expect player.says("review") == review_of([
      "1. tail snout: open",
      "2. slack blow: open",
      "3. hash dosed: open",
      "4. craw slash: open",
      "  A slip! Better (winning): teat swilled",
      "5. crash dough: open",
      "6. heat slow: open",
      "7. sleet hash: losing",
      "  A slip! Better (open): reamed dough",
    ])
    expect player.says("retry 4")
      .starts_with("Back to round 4.\nRound 4 of 20. Served: you 1, Gaston 1.\n")
    expect player.says("hint").contains("chain:\n  you: teat swilled -> sweet tilled\n")
    player.plays("teat swilled")
    expect player.says("hint").contains("chain:\n  you: tilled chart -> chilled tart")
    expect player.says("tilled chart")
      .contains("\nService is over. Served: you 2, Gaston 1.\nYou win!")
  })
}

test "a retry's review has the rounds that were kept, and then its own" with scenarios {
  kept: List<Str> = [
    "1. dreamed crepe: open",
    "2. wean lorn: open",
    "3. leech poop: open",
    "4. reamed crypt: open",
    "5. keen loop: open",
  ]
  with_player("--table 5 --poker-face", (edit player) => {
    player.plays("dreamed crepe, wean lorn, leech poop, reamed crypt, keen loop, lake stout")
    expect player.says("review")
      == review_of(kept + ["6. lake stout: losing", "  A slip! Better (winning): scene coop"])
    expect player.says("retry").starts_with("Back to round 6.\n")
    player.plays("scene coop, lair wean")
    expect player.says("review")
      == review_of(kept + ["6. scene coop: winning", "7. lair wean: winning"])
  })
}

test "a retry's hint is the best chain of six" with scenarios {
  with_player("--table 10", (edit player) => {
    player.plays("boast topped, coiled bopped, stead rock")
    expect player.says("retry").starts_with("Back to round 3.\n")
    expect player.says("review") == review_of(["1. boast topped: open", "2. coiled bopped: open"])
    expect player.says("hint").lines().filter(line => line.contains(" -> ")) == [
      "  you: stead won -> wed stun",
      "  Gaston: wed bite -> bed white",
      "  you: tried white -> wide trite",
      "  Gaston: toast copped -> coast topped",
      "  you: bed stun -> stead bun",
      "  Gaston: worn bun -> born won",
    ]
  })
}

test "a retry keeps the tables before its round, and forgets the rest" with scenarios {
  with_player("--table 22", (edit player) => {
    first_round = player.says("brake roiled")
    second_round = player.says("crow deemed")
    last_round = player.says("chide pip")

    expect player.says("retry 2")
      .starts_with("Back to round 2.\nRound 2 of 20. Served: you 0, Gaston 0.\n")
    expect player.says("green lout") == "That would repeat an earlier table."
    expect player.says("retry 1") == "Finish this duel first."
    expect player.says("crow deemed") == second_round
    expect player.says("chide pip") == last_round

    expect player.says("retry 1").starts_with("Back to round 1.\n")
    expect player.says("review") == "You haven't swapped yet."
    expect player.says("brake roiled") == first_round
  })
}

test "`retry` alone goes to the last of several slips" with scenarios {
  with_player("--table 6 --level trainee --poker-face", (edit player) => {
    player.plays("wear pine, raked fed, chew blare, poo bloop, blare poop")
    last_round = player.says("pear black")
    expect player.says("review") == review_of([
      "1. wear pine: open",
      "2. raked fed: open",
      "3. chew blare: losing",
      "  A slip! Better (open): please pack, chew crumb",
      "4. poo bloop: losing",
      "  A slip! Better (open): poo chair",
      "5. blare poop: open",
      "6. pear black: losing",
      "  A slip! Better (open): chew sum",
    ])
    expect player.says("retry").starts_with("Back to round 6.\n")
    expect player.says("pear black") == last_round
    expect player.says("retry 3").starts_with("Back to round 3.\n")
    expect player.says("review") == review_of(["1. wear pine: open", "2. raked fed: open"])
  })
}

test "the maitre is the maitre in a retry too" with scenarios {
  with_player("--table 11 --level maitre", (edit player) => {
    player.plays("killed chew, dam roe, gee goose")
    fourth_round = player.says("broiled boo")
    player.plays("chilled cap")
    expect player.says("review").lines()[4..] == [
      "  4. broiled boo: losing",
      "    A slip! Better (open): chilled cap, chilled boo, ghee polled, ghee cap, ghee boo, "
        + "ghee juice, polled boo, ram dough, ram cap, dough boo",
      "  5. chilled cap: losing",
    ]
    expect player.says("retry").starts_with("Back to round 4.\n")
    expect player.says("broiled boo") == fourth_round
  })
}

test "a table that's lost from the start has no slip to retry" with scenarios {
  with_player("--table 143358 --level maitre --poker-face", (edit player) => {
    player.plays("watt hock, wok crypt, crock stab")
    expect player.says("review")
      == review_of(["1. watt hock: losing", "2. wok crypt: losing", "3. crock stab: losing"])
    expect player.says("retry").starts_with("Back to round 1.\n")
  })
}

// ---- Draws ----

test "`draw` is an offer only when it's the whole line" with scenarios {
  with_player("--table 46 --poker-face", (edit player) => {
    expect player.says("draw") == declined
    expect player.says("draw slake").starts_with("\nYou swap draw slake -> slaw drake.\n")
    player.plays("starred chuffed")
    expect player.says("draw now") == `There's no "draw" on the table.`
    expect player.says("DRAW") == agreed(1)
  })
}

test "after an agreed draw all is as after any duel, and the offer has no round" with scenarios {
  with_player("--table 46 --poker-face", (edit player) => {
    player.plays("draw slake")
    second_round = player.says("starred chuffed")
    for line in ["draw", "table", ""] { expect player.says(line) == agreed(1) }
    for line in ["draw", "swaps", "hint", "hot cake"] {
      expect player.says(line) == "The duel is over."
    }

    expect player.says("review") == review_of(["1. draw slake: open", "2. starred chuffed: open"])
    expect player.says("retry 3") == "Pick a round from 1 to 2."
    expect player.says("retry 2")
      .starts_with("Back to round 2.\nRound 2 of 20. Served: you 0, Gaston 0.\n")
    expect player.says("starred chuffed") == second_round
    expect player.says("draw") == agreed(1)
  })
}

test "a win that I gave up for a draw is still there in a retry" with scenarios {
  with_player("--table 123 --poker-face", (edit player) => {
    player.plays("wheat mare")
    second_round = player.says("chum bard")
    expect player.says("draw") == agreed(1)
    expect player.says("review") == review_of(["1. wheat mare: open", "2. chum bard: open"])
    expect player.says("retry 2").starts_with("Back to round 2.\n")
    expect player.says("chum bard") == second_round
    expect player.says("hint").contains("  you: bum plight -> plum bite (raw plum for you)\n")
  })
}

test "the stalled duel at table 7 can be drawn in round 5, or as late as round 20" with scenarios {
  first_nineteen = """
    bale treat, trout snap, rink stuffed, glide braised, stink pale, pied free, fry pea,
    brink rail, rink stuffed, frail pied, pale brie, dyed fry, rink stuffed, frail bride,
    fry pea, stale pie, pale dipped, brink pied, pale dye
    """
  with_player("--table 7 --poker-face", (edit player) => {
    player.plays(first_nineteen)
    expect player.says("draw") == agreed(1)
    expect player.says("retry 20") == "Pick a round from 1 to 19."

    expect player.says("retry 19").starts_with("Back to round 19.\n")
    player.plays("pale dye, stink pale")
    expect player.says("draw") == "The duel is over."
    expect player.says("table").starts_with("The kitchen is closing. Served: you 1, Gaston 1.\n")

    expect player.says("retry 5").starts_with("Back to round 5.\n")
    expect player.says("draw") == agreed(1)
  })
}

test "a draw is declined in a retry's round 1 too" with scenarios {
  with_player("--table 129", (edit player) => {
    player.plays("fight link")
    expect player.says("draw") == agreed(0)
    expect player.says("retry 1 2").starts_with("Type two words from the table, or one of these:\n")
    expect player.says("retry").starts_with("Back to round 1.\n")
    expect player.says("draw") == declined
  })
}

test "the trainee declines a draw when he can win with his next swap" with scenarios {
  with_player("--table 88 --level trainee", (edit player) => {
    player.plays("ram honey, ham wake")
    expect player.says("draw") == agreed(1)
    expect player.says("retry 2").starts_with("Back to round 2.\n")
    player.plays("ham wake, kite lamb")
    expect player.says("draw") == declined
  })
}

test "the waiter declines a draw that the trainee accepts, and play goes on" with scenarios {
  later_lines: List<Str> = ["review", "table", "kite lamb"]
  var without_offers = List<Text>()
  with_player("--table 88 --poker-face", (edit player) => {
    player.plays("ram honey, ham wake")
    without_offers = later_lines.map(line => player.says(line))
  })

  with_player("--table 88 --poker-face", (edit player) => {
    player.plays("ram honey, ham wake")
    expect player.says("draw") == declined
    expect player.says("draw") == declined
    expect later_lines.map(line => player.says(line)) == without_offers
  })
}

test "the maitre declines a draw that the waiter accepts, poker face or not" with scenarios {
  arguments = "--table 129" + each("", " --poker-face")
  with_player(arguments, (edit player) => {
    player.plays("fight link")
    expect player.says("draw") == agreed(0)
  })

  with_player("{arguments} --level maitre", (edit player) => {
    player.plays("fight link")
    expect player.says("draw") == declined
    expect player.says("retry") == "Finish this duel first."
  })
}

test "when Gaston leads and sees no win, he says that a draw needs equal scores" with scenarios {
  with_player("--table 49 --poker-face", (edit player) => {
    expect player.says("draw") == declined
    player.plays("crypt streamed, stripped poodle")
    expect player.says("draw") == needs_equal_scores
    expect player.says("DRAW") == needs_equal_scores
    expect player.says("table").starts_with("Round 3 of 20. Served: you 0, Gaston 1.\n")
    expect player.says("review")
      == review_of(["1. crypt streamed: open", "2. stripped poodle: open"])
  })
}

test "when I lead, Gaston says that a draw needs equal scores" with scenarios {
  with_player("--table 50 --poker-face", (edit player) => {
    player.plays("ruck deign, nude raw, dude bread, dead stuck")
    expect player.says("brake stead").contains("Served: you 1, Gaston 0.")
    expect player.says("draw") == needs_equal_scores
    expect player.says("hint").contains("chain:\n  you: bread roiled -> red broiled\n")
  })
}

test "a lead is Gaston's reason to decline even if he sees a win, and in a retry" with scenarios {
  with_player("--table 29 --poker-face", (edit player) => {
    player.plays("lazed bride, saw rack")
    expect player.says("draw") == needs_equal_scores
    player.plays("sack snail")
    expect player.says("draw") == "The duel is over."
    expect player.says("retry 2").starts_with("Back to round 2.\n")
    expect player.says("draw") == needs_equal_scores
    expect player.says("retry") == "Finish this duel first."
  })
}

// ---- README.md's examples ----

test "table 4 starts as README.md shows" with scenarios {
  with_player("--table 4", (edit player) => {
    expect player.says("table").lines() == [
      "Round 1 of 20. Served: you 0, Gaston 0.",
      "GASTON'S DISHES                         YOUR DINERS WANT",
      "  treat craw     (tr-eet kr-aw)     ->  sweet slaw        (sw-eet sl-aw)",
      "  slack tail     (sl-ack t-ail)     ->  black snail       (bl-ack sn-ail)",
      "  swilled chart  (sw-illed ch-art)  ->  chilled tart      (ch-illed t-art)",
      "YOUR DISHES                             HIS DINERS WANT",
      "  hazed snout    (h-azed sn-out)    ->  braised trout     (br-azed tr-out)",
      "  reamed brash   (r-eamed br-ash)   ->  creamed hash      (kr-eamed h-ash)",
      "  dosed blow     (d-oast bl-oh)     ->  roast dough       (r-oast d-oh)",
    ]
  })
}

test "table 4 plays as README.md shows" with scenarios {
  with_tool(() => {
    shown = """
      You swap treat swilled -> sweet trilled.
        Menu: sweet craw, slack tail, trilled chart, hazed snout, reamed brash, dosed blow
      Gaston swaps hazed brash -> braised hash.
        Menu: sweet craw, slack tail, trilled chart, braised snout, reamed hash, dosed blow
        A diner peers at the reamed hash and asks for the manager.
      He mutters the chain he has in mind:
        you: craw slack -> slaw crack (sweet slaw for you)
          sweet slaw, crack tail, trilled chart, braised snout, reamed hash, dosed blow
        Gaston: crack reamed -> rack creamed (creamed hash for Gaston)
          rack tail, trilled chart, braised snout, creamed hash, dosed blow
      """
    expect run_command("--table 4", input: "treat swilled\n").stdout
      .contains("\n\n{shown}\n\nRound 2 of 20.")
  })
}

test "table 129 is drawn as README.md shows" with scenarios {
  with_player("--table 129", (edit player) => {
    player.plays("fight link")
    expect player.says("draw") == agreed(0)
  })
}

test "table 29 is reviewed as README.md shows" with scenarios {
  with_player("--table 29", (edit player) => {
    player.plays(short_loss)
    expect player.says("review") == review_of([
      "1. lazed bride: open",
      "2. saw rack: losing",
      "  A slip! Better (open): loop cashed, rack smash",
      "3. sack snail: losing",
    ])
  })
}
