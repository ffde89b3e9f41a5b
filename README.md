# The Spoonerism Waiters

A word duel for the terminal. You and Gaston, a rival waiter, take turns swapping the opening sounds
of any two words on a table of six dishes. Both results must be among the game's 1,200 or so words,
and no earlier table may come back. Make one of his dishes match your diner's order, and you capture
it. Be careful of the other plate: if your swap completes one of his orders, it's a gift. The first
to serve two dishes wins. If no swap is left, or 20 rounds pass, the leader wins.

    stet build
    tmp/main                              # a random table
    tmp/main --level trainee              # Gaston looks 1 swap ahead; a waiter 3, a maitre 5
    tmp/main --level maitre --poker-face  # he doesn't mutter the chain that he has in mind
    tmp/main --table 4                    # the same table every time

Type two words to swap them. At table 4, `treat swilled` gives:

    You swap treat swilled -> sweet trilled.
      Menu: sweet craw, slack tail, trilled chart, hazed snout, reamed brash, dosed blow
    Gaston swaps hazed brash -> braised hash.
      Menu: sweet craw, slack tail, trilled chart, braised snout, reamed hash, dosed blow
      A diner peers at the reamed hash and asks for the manager.
    He mutters the chain he has in mind:
      you: craw slack -> slaw crack (sweet slaw for you)
        sweet slaw, crack tail, trilled chart, braised snout, reamed hash, dosed blow
      Gaston: crack reamed -> rack creamed (creamed hash for Gaston)
        rack tail, trilled chart, braised snout, creamed hash, dosed blow

`swaps` lists the allowed swaps, `hint` suggests a chain, and `rhymes cake` shows the words with that
ending. There are also `table`, `help` and `quit`. The words and their sounds are in src/words.txt.

## What's proved
The rules:
- A swap is accepted just when both results are in the vocabulary, neither dish has been captured,
  the table is new and the duel isn't over.
- A swap exchanges the two openings and nothing else. No opening or ending is ever added or lost.
- No table comes twice, and every word on it or in an order is in the vocabulary.
- A waiter's score is the number of their diners' dishes that match their orders, and a captured
  dish stays captured.
- A duel has at most 40 swaps. It has a result just when no swap is allowed, and the higher score wins.

What's said:
- The game looks up a word's spelling or sounds only if the word is in the vocabulary. So it never
  has the text of a result that isn't, which could be a slur or an oath. It does quote what you typed.
- When a swap is refused because a result isn't a word, the word that's blamed really can't take the
  other's opening. If neither can, it's the first of the two.

Taking turns:
- A line that names an allowed swap makes just that swap and then one reply by Gaston, or no reply
  if it ends the duel. Any other line leaves the duel as it was.
- Until the duel is over, it's your turn whenever you're asked. No line sets the program thinking
  forever.

The computer's search, whose chain begins with the swap that Gaston makes:
- Every swap of a chain is allowed by the same rules as yours, on the table that the ones before it
  leave. A chain stops short of its depth only if it ends the duel.
- Each swap is as good as any that a search that skips nothing would find, at any depth. Where no
  end is in sight, "good" means the biggest lead, at 100 for a captured dish and 10 for a dish with
  one word right. A draw counts as no lead, so he'll take one when he's behind.
- If Gaston can force a win within his depth, his swap leads to the soonest one. If he can avoid or
  put off a loss within his depth, he does.

A dealt table has just its orders' sounds, and no two of its words share an ending. That every word
starts wrong, with at least 12 first swaps and no capture among them, is checked on every deal: the
dealer tries again until it holds.

## Where the proofs stop, and what's only tested
- **The word list.** The proofs take it as it's read. Tests compare that with the file's text, and
  each word's sounds with its spelling. The sounds were listed by hand, and nothing checks them
  against a dictionary, so a word that's spelled like another rhyme ("tear", "fear") could be misfiled.
- **What you type.** The proofs start from the command and the two spellings that a line is read as.
  Reading it is only tested, and so is that no two words are spelled alike.
- **What's printed.** Each swap that's told, muttered or hinted is proved to be an allowed one. The
  text is only tested, and so is that a muttered chain or a hint is the whole of the search's. One
  test replays the printed swaps and menus, and compares them with the duel. The wording of a refusal
  is only tested too, and so is which one you get when several apply. No proof reads the game's fixed
  sentences, such as the help and the jokes.
- **Dealing.** That it finds a table at all is only tested. So is that a number keeps its table,
  for some 200 numbers. A test also fails on any change to the vocabulary, which can change a table.
- **The levels.** That they look 1, 3 and 5 swaps ahead, and that looking further wins more duels.
- **The command itself:** its options, its loop over the input and its exit codes.

The search is proved not to crash, given enough memory and stack. The dealer and the printing aren't,
and keep some checks at run time.
