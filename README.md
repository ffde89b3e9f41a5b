# The Spoonerism Waiters

A word duel for the terminal. You and Gaston, a rival waiter, take turns swapping the opening sounds
of any two words on a table of six dishes. Both results must be among the game's 1,200 or so words,
and no earlier table may come back. Make one of his dishes match your diner's order, and you capture
it. Be careful of the other plate: if your swap completes one of his orders, it's a gift. The first
to serve two dishes wins. If no swap is left, or 20 rounds pass, the leader wins.

    stet build
    tmp/main                              # a random table
    tmp/main --level trainee              # Gaston looks 1 swap ahead; a waiter 3, a maitre 5
    tmp/main --level maitre --poker-face  # he doesn't mutter the chain that he has in mind
    tmp/main --table 4                    # the same table every time

Type two words to swap them. At table 4, `treat swilled` gives:

    You swap treat swilled -> sweet trilled.
      Menu: sweet craw, slack tail, trilled chart, hazed snout, reamed brash, dosed blow
    Gaston swaps hazed brash -> braised hash.
      Menu: sweet craw, slack tail, trilled chart, braised snout, reamed hash, dosed blow
      A diner peers at the reamed hash and asks for the manager.
    He mutters the chain he has in mind:
      you: craw slack -> slaw crack (sweet slaw for you)
        sweet slaw, crack tail, trilled chart, braised snout, reamed hash, dosed blow
      Gaston: crack reamed -> rack creamed (creamed hash for Gaston)
        rack tail, trilled chart, braised snout, creamed hash, dosed blow

`swaps` lists the allowed swaps, `hint` suggests a chain, and `rhymes cake` shows the words with that
ending. There are also `table`, `help` and `quit`. The words and their sounds are in src/words.txt.

## Tables
A random table is one of those from 0 to 999,999, and its number is shown so that you can play it
again. It never has both the opening and the ending of "teen", of "trash" or of "scum", which can make
offensive dishes. That rules out about one table in eight, and the rest are equally likely. **A number
that you type isn't screened, and other words may still make a rude dish.**

A few tables, such as 143358, are lost before your first swap if Gaston plays his best.

## Offering a draw
If a duel stalls, `draw` offers Gaston a draw. While either of you has captured more dishes, he
declines and says that a draw needs equal scores. He also declines in round 1, and if he sees a win:
whichever swap you make, he can force one within the 1, 3 or 5 swaps that he looks ahead after yours.
That costs you no turn, and you may offer again. Otherwise he accepts, **even if you could have
won:**

    You agree to stop. Served: you 1, Gaston 1.
    It's a draw. You hake shands, and split the tips.

You can then review or retry, as after any duel.

## Reviewing and retrying
`review` goes over your swaps, during a duel or after it:

    The chef goes over your swaps:
      1. lazed bride: open
      2. saw rack: losing
        A slip! Better (open): loop cashed, rack smash
      3. sack snail: losing

The chef looks six swaps ahead, counting both waiters' and the one that he's grading. A swap is
`winning` if you can force a win within those six, `losing` if Gaston can, and otherwise `open`. A
draw is no win. **An open swap can still lose later,** beyond the six that he sees. A slip is a swap
made when another had a better grade.

The program keeps running after a duel. `retry 2` then starts a new one from round 2, just as things
stood, and `retry` alone goes to your last slip, or to round 1 if there's none. You can retry a retry
too. `hint` looks three swaps ahead in the first duel and six in a retry, so if the review shows a
winning swap in a round, you can retry that round and win by following the hints.

## What's proved
The rules:
- A swap is accepted just when both results are in the vocabulary, neither dish has been captured,
  the table is new and the duel isn't over.
- A swap exchanges the two openings and nothing else. No opening or ending is ever added or lost.
- No table comes twice in a duel, and every word on it or in an order is in the vocabulary.
- A waiter's score is the number of their diners' dishes that match their orders, and a captured
  dish stays captured for the rest of the duel.
- A duel has at most 40 swaps. It has a result just when no swap is allowed, and the higher score wins.

What's said:
- The game looks up a word's spelling or sounds only if the word is in the vocabulary. So it never
  has the text of a result that isn't, which could be a slur or an oath. It does quote what you typed.
- When a swap is refused because a result isn't a word, the word that's blamed really can't take the
  other's opening. If neither can, it's the first of the two.

Taking turns:
- A line that names an allowed swap makes just that swap and then one reply by Gaston, or no reply
  if it ends the duel. Any other line but an accepted retry or draw leaves the duel and its rounds
  as they were. So a review changes nothing, and nor does a refused retry or a declined offer.
- Until the duel is over, it's your turn whenever you're asked. No line sets the program thinking
  forever.

The computer's search. It finds a chain of swaps, and Gaston makes the first. Its depth is how many
swaps it looks ahead:
- Every swap of a chain is allowed by the same rules as yours, on the table that the ones before it
  leave. A chain stops short of its depth only if it ends the duel.
- Each swap is as good as one found by trying every swap and reply, to the full depth. Where no end
  is in sight, "good" means the biggest lead, at 100 for a captured dish and 10 for a dish with one
  word right. A chain that ends in a draw counts as no lead, so he prefers it to staying behind.
- If Gaston can force a win within his depth, his swap leads to the soonest one. If he can avoid or
  put off a loss within his depth, he does.

Draws:
- Gaston accepts an offer just when the duel is on, round 1 is past, the scores are equal and he sees
  no win. No other line ends a duel by agreement.
- When he declines, he says that a draw needs equal scores just when the scores differ.
- An agreement ends the duel as a draw, and leaves the table, the score and the rounds as they were.
  A retry forgets it.

Reviews and retries:
- Each swap of yours is kept with the duel as it stood, and its grade is the one described above.
- A swap is a slip just when another allowed swap had a better grade. The better swaps are all
  those that were allowed then and had the best grade, and no others.
- A retry is accepted only after a duel, and only for a round in which you swapped. It brings back
  the table, the score, the earlier tables and the rounds as they were then, and keeps Gaston as he
  is. With no number, it goes to your last slip, or to round 1 if there's none.
- The chain that's found for a hint is a best one, and looks six swaps ahead in a retry. From a round
  that had a winning swap, following those chains wins within six swaps, whatever Gaston does.

A dealt table has just its orders' sounds, and no two of its words share an ending. That every word
starts wrong, with at least 12 first swaps and no capture among them, is checked on every deal: the
dealer tries again until it holds.

With no number, the table is from 0 to 999,999, and no swap or retry can put "teen", "trash" or "scum"
on it. Each table that's drawn is checked for their sounds, and another is drawn if it has them.

## Where the proofs stop, and what's only tested
- **The word list.** The proofs take it as it's read. Tests compare that with the file's text, and
  each word's sounds with its spelling. The sounds were listed by hand, and nothing checks them
  against a dictionary, so a word that's spelled like another rhyme ("tear", "fear") could be misfiled.
  It's only tested that no word's sounds read as one of some forty slurs and obscenities.
- **What you type.** The proofs start from the command and the two spellings that a line is read as.
  Reading it is only tested, and so is that no two words are spelled alike.
- **What's printed.** Each swap that's told, muttered or hinted is proved to be an allowed one. But
  it's only tested that the text shows what was worked out: the menus, the score, the verdict, an
  agreed draw, the chain behind a hint or a mutter, and the review's grades and slips. So is which
  refusal you get when several apply, and that only an offer during a duel is told that a draw needs
  equal scores. No proof reads the game's other fixed sentences, such as the help and the jokes.
- **Retries.** It's only tested that `retry N` is accepted for each round in which you swapped, and
  goes to round N and no other. So is that a retry then plays word for word as a fresh duel would.
- **Speed.** A review of twenty rounds should take 2 s at most. The slowest that a search has found
  takes 0.4 s. test/long_reviews.py holds that one and others to 1 s, and times drawn duels too.
- **Dealing.** That it finds a table at all is only tested. So is that a number keeps its table,
  for some 200 numbers. A test also fails on any change to the vocabulary, which can change a table.
- **Random tables.** It's only tested that every table without those three words' sounds is kept
  when it's drawn, which makes them equally likely, and that the number shown gives the same table.
  So is that the duel starts from the table that was checked, and that the check has the right words.
- **Looking ahead.** It's only tested that the levels look 1, 3 and 5 swaps ahead, that the first
  duel's hints look 3, and that looking further wins more duels.
- **The command itself.** Its options, its loop over the input and its exit codes are only tested.

The search is proved not to crash, given enough memory and stack. The rest, such as the dealer
and the printing, isn't, and keeps some checks at run time.
