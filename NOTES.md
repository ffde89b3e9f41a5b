# Notes

## Open questions about the spec
- **Whose orders are they?** The spec doesn't say. Here each waiter has three diners, and each diner
  wants one of the other waiter's dishes made over. A dish that matches goes to that diner's waiter,
  whoever made the swap, which is how a swap can be a gift.
- **How does a duel end?** The spec doesn't say. Here the first to capture two dishes wins. Two
  careful waiters can block each other for a very long time, so the kitchen closes after 20 rounds.
- **Which menus does the computer print?** Here it prints each menu along the chain that it chose,
  and not the thousands that it looked at and rejected.
- **May the vocabulary change?** Tables are dealt from it, so one new word can give as many as one
  number in seven another table, with no warning to players. Here it's frozen. To let it grow, the
  numbers would need an edition, or the dealer its own fixed list.
- **Should a refusal spell out the sounds?** Here it does, as in "h-uck", to show which result failed.
  An innocent swap can spell an oath or a slur that way, though the vocabulary leaves those out.
  It could name the word that can't take the opening instead.

## Rules that must always hold
1. A swap is allowed just when both results are in the vocabulary, judged by the listed sounds, and
   the other rules here allow it. A swap that's refused changes nothing and costs no turn.
2. A swap exchanges two openings and nothing else. No opening or ending is ever added or lost.
3. No earlier table ever comes back.
4. The computer plays by my rules and with my words, and always moves when it can.
5. A dish is captured just when it matches its order, and nobody can take it back.
6. Every duel ends, and whoever has captured more dishes wins it.
7. A table's number always gives the same dishes and orders, since players pass it on. So the
   vocabulary mustn't change.

## Other rules that a player would notice
- The player always moves first, and nobody may pass.
- The two words may be on the same plate. A captured dish leaves play, with its sounds.
- Two words with the same opening sound can't be swapped, since the table would repeat.
- Equal scores at the end are a draw, even when one swap gives both waiters their second dish.
- Words that sound alike are one word with one spelling, so "pear" is listed and "pair" isn't.
  Every word has an opening, so "ice" and "eel" aren't listed.
- A table is dealt by scrambling the orders, so it holds just the sounds that they need. Every word
  starts wrong, there are at least 12 first swaps, and none of them captures.
- No two words on a table share an ending, so each dish can become only the order shown beside it.
- Capitals and commas in a typed line don't matter, `swap A B` is the same as `A B`, and a blank line
  shows the table. The end of the input is the same as `quit`.
- The exit code is 0 whoever wins, 2 for a wrong option, and 1 if input or output fails.
