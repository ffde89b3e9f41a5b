# Notes

## Open questions about the spec
None.

## Rules that must always hold
1. A swap is allowed just when both results are in the vocabulary, judged by the listed sounds, and
   the other rules here allow it. A swap that's refused changes nothing and costs no turn.
2. A swap exchanges two openings and nothing else. No opening or ending is ever added or lost.
3. Within a duel, no earlier table ever comes back.
4. The computer plays by my rules and with my words, and always moves when it can.
5. A dish is captured just when it matches its order, and within a duel nobody can take it back. It
   goes to its diner's waiter, whoever made the swap.
6. Every duel ends, and whoever has captured more dishes wins it, with no exception. The first to
   serve two dishes wins, and the kitchen closes after 20 rounds.
7. A table's number always gives the same dishes and orders, since players pass it on. So the
   vocabulary's words, their spellings and their order are frozen.
8. Apart from quoting what I typed, the game never prints an opening and an ending joined together
   unless they make a word of the vocabulary, since they could make a slur or an oath. Its fixed
   jokes, such as "Nood gight!", are written by hand, and aren't joined from its sounds.
9. If the review shows a winning swap in a round, then retrying that round and following the hints
   always wins, at any level.
10. Apart from its hints, a retry plays just as if I'd started afresh with the same table and Gaston,
    and made the same swaps up to that round.
11. A review changes nothing, and names only swaps that were allowed then.
12. A declined offer of a draw changes nothing, and costs no turn.
13. Gaston never agrees to a draw when he sees a win: whichever swap I make, he can force one within
    the 1, 3 or 5 swaps that his level looks ahead after mine, counting both waiters'.
14. Grades, hints and Gaston's swaps take no account of offers, whether made or still to come.
15. In a duel that I start without a number, "teen", "trash" and "scum" never come to the table,
    whatever is swapped or retried.
16. Gaston says that a draw needs equal scores just when I offer one during a duel and the scores
    differ, whoever leads and whether or not he sees a win.

## Other rules that a player would notice
- Each waiter has three diners, and each diner wants one of the other waiter's dishes made over.
- The player always moves first, and nobody may pass.
- The two words may be on the same plate. A captured dish leaves play, with its sounds.
- Two words with the same opening sound can't be swapped, since the table would repeat.
- A swap whose result isn't a word is refused with `"wink" can't take the opening of "chart": the
  result isn't in the vocabulary.` The first word is the one whose ending makes no word with the
  other's opening, or the one typed first if both fail. Both are spelled as on the table now.
- That refusal gives way to those for a word that isn't on the table and a dish that's been served.
- The computer prints the menus of the chain that it chose, and no others.
- `rhymes` lists all of the vocabulary's words with an ending, even those that never come to a table.
- Equal scores at the end are a draw, even when one swap gives both waiters their second dish.
- The sounds beside a word mustn't read as a slur or an oath. So the ending of "hard" is always
  written `-arred`, and that of "plum" `-umb`.
- Words that sound alike are one word with one spelling, so "pear" is listed and "pair" isn't.
  Every word has an opening, so "ice" and "eel" aren't listed.
- A table is dealt by scrambling the orders, so it holds just the sounds that they need. Every word
  starts wrong, there are at least 12 first swaps, and none of them captures.
- With no number, a table that has both the opening and the ending of "teen", "trash" or "scum", on
  any plates, is ruled out, even if no chain of swaps could join them. Every other from 0 to 999,999
  is equally likely. `--table N` deals any table, and `rhymes` still lists those words.
- No two words on a table share an ending, so each dish can become only the order shown beside it.
- Capitals and commas in a typed line don't matter, `swap A B` is the same as `A B`, and a blank line
  shows the table. The end of the input is the same as `quit`.
- A grade looks six swaps ahead at every level, counting the one that's graded. The earlier tables
  and closing time count as they stood then, and a draw is no win.
- Under a slip, the review gives the best grade that I could have had, and all the swaps that had it.
  It writes and orders swaps as `swaps` had them then, however I typed mine.
- A review of twenty rounds takes two seconds at most.
- `draw` alone offers a draw, as often as I like. `draw slake` is a swap.
- Gaston declines in round 1, even a retry's, when he sees a win, and when the scores differ.
  Otherwise he accepts, even if I could have forced a win. A poker face doesn't matter.
- An agreed draw ends the duel like any other ending. An offer isn't a swap, so it has no line in the
  review, and its round can't be retried. A retry forgets the agreement.
- After a duel, `swaps`, `hint`, `draw` and any line that's read as a swap get `The duel is over.`,
  even if its words aren't on the table. `table` or a blank line repeats the ending.
- A retry keeps the rounds before N, for its review and its own retries, and forgets the rest.
- `retry` is refused while a duel is on, whatever N is. After one, N must be digits alone and a round
  in which I swapped. `02` is round 2, and `+2` is refused. A refused retry changes nothing.
- `retry 1 2` is an unknown line, as `rhymes a b` is, so it gets the list of commands.
- The exit code is 0 whoever wins, 2 for a wrong option, and 1 if input or output fails.
