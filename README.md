# The Spoonerism Waiters

A word duel for the terminal. You and Gaston, a rival waiter, take turns swapping the opening sounds
of any two words on a table of six dishes. Both results must be among the game's 1,200 or so words,
and no earlier table may come back. Make one of his dishes match your diner's order, and you capture
it. Be careful of the other plate: if your swap completes one of his orders, it's a gift. The first
to serve two dishes wins. If no swap is left, or 20 rounds pass, the leader wins.

    stet build
    tmp/main                              # a random table
    tmp/main --level trainee              # Gaston looks 1 swap ahead; a waiter 3, a maitre 5
    tmp/main --level maitre --poker-face  # he doesn't mutter the chain that he has in mind
    tmp/main --table 4                    # the same table every time

Type two words to swap them. At table 4, `treat swilled` gives:

    You swap treat swilled -> sweet trilled.
      Menu: sweet craw, slack tail, trilled chart, hazed snout, reamed brash, dosed blow
    Gaston swaps hazed brash -> braised hash.
      Menu: sweet craw, slack tail, trilled chart, braised snout, reamed hash, dosed blow
      A diner peers at the reamed hash and asks for the manager.
    He mutters the chain he has in mind:
      you: craw slack -> slaw crack (sweet slaw for you)
        sweet slaw, crack tail, trilled chart, braised snout, reamed hash, dosed blow
      Gaston: crack reamed -> rack creamed (creamed hash for Gaston)
        rack tail, trilled chart, braised snout, creamed hash, dosed blow

`swaps` lists the allowed swaps, `hint` suggests a chain, and `rhymes cake` shows the words with that
ending. There are also `table`, `help` and `quit`. The words and their sounds are in src/words.txt.

## What's proved
- A swap is accepted just when both results are in the vocabulary, neither dish has been captured,
  the table is new and the duel isn't over. A refused swap changes nothing.
- A swap exchanges the two openings and nothing else. No opening or ending is ever added or lost.
- No table comes twice, and every word on it is in the vocabulary, whoever is swapping.
- The swap that the computer's search picks is allowed by those same rules, and it picks none only
  when there is none.
- A waiter's score is the number of their diners' dishes that match their orders, and a captured
  dish stays captured.
- A duel has at most 40 swaps. It has a result just when no swap is allowed, and the higher score wins.

## What's only tested
Reading the word list, dealing a table, understanding what you type, taking turns, and all that's
printed. So is the computer's choice among the allowed swaps, which is compared with a search that
skips nothing. The sounds were listed by hand, and nothing checks them against a dictionary.
