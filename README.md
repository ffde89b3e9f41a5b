# The Spoonerism Waiters

This is a word duel for the terminal. You and Gaston, a rival waiter played by the computer, take
turns swapping the opening sounds of two words, so that "cot hake" becomes "hot cake". Each of you is
trying to turn the other's absurd dishes into the ones that your own diners ordered.

## Playing a duel
Build the program, and sit down at table 4:

    stet build
    tmp/main --table 4

The table has six dishes. Each is shown with its sounds, beside the order that it could become:

    Round 1 of 20. Served: you 0, Gaston 0.
    GASTON'S DISHES                         YOUR DINERS WANT
      treat craw     (tr-eet kr-aw)     ->  sweet slaw        (sw-eet sl-aw)
      slack tail     (sl-ack t-ail)     ->  black snail       (bl-ack sn-ail)
      swilled chart  (sw-illed ch-art)  ->  chilled tart      (ch-illed t-art)
    YOUR DISHES                             HIS DINERS WANT
      hazed snout    (h-azed sn-out)    ->  braised trout     (br-azed tr-out)
      reamed brash   (r-eamed br-ash)   ->  creamed hash      (kr-eamed h-ash)
      dosed blow     (d-oast bl-oh)     ->  roast dough       (r-oast d-oh)

You move first, and nobody may pass. Type any two words, from one plate or from two, to swap their
openings. Both results must be among the game's 1,200 or so words, which are in src/words.txt, and no
earlier table may come back. Type `treat swilled`, and Gaston replies:

    You swap treat swilled -> sweet trilled.
      Menu: sweet craw, slack tail, trilled chart, hazed snout, reamed brash, dosed blow
    Gaston swaps hazed brash -> braised hash.
      Menu: sweet craw, slack tail, trilled chart, braised snout, reamed hash, dosed blow
      A diner peers at the reamed hash and asks for the manager.
    He mutters the chain he has in mind:
      you: craw slack -> slaw crack (sweet slaw for you)
        sweet slaw, crack tail, trilled chart, braised snout, reamed hash, dosed blow
      Gaston: crack reamed -> rack creamed (creamed hash for Gaston)
        rack tail, trilled chart, braised snout, creamed hash, dosed blow

When one of his dishes matches your diner's order, you capture and serve it, and it leaves play with
its sounds. Watch the other plate, because if your swap completes one of his orders, it's a gift to
him. The first to serve two dishes wins. If no swap is left, or 20 rounds pass, the leader wins. Equal
scores at the end are a draw, even if one swap gives you both your second dish.

If you're stuck, `swaps` lists the allowed swaps, `hint` suggests a chain of them, and `rhymes cake`
lists the words with that ending. `table` shows the table again, `help` lists the commands, and `quit`
leaves.

### Choosing a rival and a table
- `--level trainee`, `waiter` or `maitre` makes Gaston look 1, 3 or 5 swaps ahead, counting both his
  and yours. He's a waiter unless you choose.
- `--poker-face` stops him from muttering the chain that he has in mind.
- `--table N` gives the same table every time. A few, such as 143358, are lost before your first swap
  if Gaston plays his best.

Without `--table`, you get a random table from 0 to 999,999, and its number is shown so that you can
play it again. It never has both the opening and the ending of "teen", of "trash" or of "scum", which
can make offensive dishes. That rules out about one table in eight, and the rest are equally likely.
**A number that you type isn't screened, and other words may still make a rude dish.**

### Offering a draw
If a duel stalls, type `draw` to offer Gaston a draw. While either of you leads, he declines and says
that a draw needs equal scores. He also declines in round 1, and when he sees a win, which means that
whichever swap you make, he can force one within the 1, 3 or 5 swaps that he looks ahead after yours.
A declined offer costs you no turn, and you may offer again. Otherwise he accepts, **even if you could
have won.** Run `tmp/main --table 129`, and type `fight link` and then `draw`:

    You agree to stop. Served: you 0, Gaston 0.
    It's a draw. You hake shands, and split the tips.

You can then review or retry, as after any duel.

### Reviewing and retrying
`review` goes over your swaps, during a duel or after it. Run `tmp/main --table 29`, and lose by typing
`lazed bride`, `saw rack` and `sack snail`. Then type `review`:

    The chef goes over your swaps:
      1. lazed bride: open
      2. saw rack: losing
        A slip! Better (open): loop cashed, rack smash
      3. sack snail: losing

At every level the chef looks six swaps ahead, counting both waiters' and the one that he's grading. A
swap is `winning` if you can force a win within those six, `losing` if Gaston can, and otherwise
`open`. A draw is no win, and **an open swap can still lose later,** beyond the six that he sees. A
slip is a swap made when another had a better grade, and under it are all those that had the best.

After a duel, `retry 2` starts a new one from round 2, just as things stood. `retry` alone goes to your
last slip, or to round 1 if there's none. You can retry a retry too. `hint` looks three swaps ahead in
the first duel and six in a retry, so if the review shows a winning swap in a round, you can retry that
round and win by following the hints.

## What's proved, and what's only tested
`stet prove` checks what's proved, for every input. `stet test --scripts` tries the rest on examples.

### Proved
- **Swaps.** A swap is accepted just when the rules above allow it, and it only exchanges two openings.
  No table comes twice in a duel, and a captured dish stays captured.
- **Turns.** An allowed swap gets one reply, unless it ends the duel. No other line changes the duel,
  except an accepted retry or draw, and no line sets the program thinking forever.
- **Endings.** A score counts the dishes that match their orders. A duel ends within 20 rounds, just
  when no swap is allowed, and the higher score wins.
- **Gaston.** Every swap that he makes or mutters, or that's hinted, is allowed by your rules. His swap
  is as good as any that a full search to his depth would find, by the scoring in NOTES.md. He takes
  the soonest win that he sees, and avoids or puts off a loss that he sees if he can.
- **Draws.** He accepts just when this page says, and when he declines, he blames the score just when
  the scores differ. An agreement changes nothing else, and a retry forgets it.
- **Reviews and retries.** The grades and slips are as described. A retry is accepted only after a
  duel, and restores a round in which you swapped. From a round with a winning swap, the hints' chains
  win within six swaps, whatever Gaston does.
- **Words.** Only listed words are on a table, or have their spelling or sounds looked up, so the game
  can't join sounds into an unlisted slur or oath. It does quote what you typed. A word that's blamed
  for a refusal really can't take the other's opening.
- **Tables.** A table has just its orders' sounds, and no two of its words share an ending. It starts
  with every word wrong, at least 12 swaps and no capture among them, which is checked on every deal.
  Each random table is checked for the sounds of "teen", "trash" and "scum", and no swap or retry can
  bring those words to one that passes.

### Only tested
- **The word list.** The proofs take it as it's read. Tests check it against its file, its spellings
  and some forty slurs and obscenities, and that no two words are spelled alike. No dictionary checks
  its sounds, so a word that's spelled like another rhyme ("tear", "fear") could be misfiled.
- **Reading and printing.** The proofs don't cover how a line is read, the options, the input loop or
  the exit codes. Nor do they show that the text matches what was worked out, which refusal you get
  when several apply, or that only an offer during a duel is told about equal scores. No proof reads
  the help or the jokes.
- **Retries.** Tests check that `retry N` is accepted for each round that you played, goes to round N,
  and then plays word for word as a fresh duel would.
- **Dealing.** Tests check that a table is found at all, and that some 200 numbers keep their tables.
  One fails on any change to the vocabulary. They also check that the screen has the right words and
  rejects no other tables, and that the table that passed it is the one played and numbered.
- **Looking ahead.** Tests check that the levels look 1, 3 and 5 swaps ahead, that a first duel's hints
  look 3, and that looking further wins more duels.
- **Speed.** A review of twenty rounds should take 2 s at most. The slowest that a search has found
  takes 0.4 s. Under `stet test --thorough --scripts`, a script holds that one and others to 1 s.
- **Crashes.** Only the two searches are proved not to crash, given enough memory and stack. The rest,
  such as the dealer and the printing, keeps some checks at run time.

## Finding your way in the code
The rules are in src/game.stet, and session.stet takes the turns. It leaves command.stet to read a line,
rival.stet to decide for Gaston, review.stet to grade swaps and narration.stet to word the answers.
search.stet finds best chains and forced_win.stet finds forced wins, and both are proved against the
definitions in best_play.stet. deal.stet sets a table, and screening.stet screens a random one. The
tests share tables.tests and answers.tests. NOTES.md has the rules that any change must keep.
