# Notes

## Open questions about the spec
None.

## Rules that must always hold
1. A swap is allowed just when both results are in the vocabulary, judged by the listed sounds, and
   the other rules here allow it.
2. A swap exchanges two openings and nothing else. No opening or ending is ever added or lost.
3. Within a duel, no earlier table ever comes back.
4. Gaston plays by my rules and with my words, and always moves when he can.
5. A dish is captured just when it matches its order, and within a duel nobody can take it back. It
   goes to its diner's waiter, whoever made the swap.
6. Every duel ends, and whoever has captured more dishes wins it, with no exception. The first to
   serve two dishes wins, and the kitchen closes after 20 rounds.
7. A table's number always gives the same dishes and orders, since players pass it on. So the
   vocabulary's words, their spellings and their order are frozen.
8. Apart from quoting what I typed, the game never prints an opening and an ending joined together
   unless they make a word of the vocabulary, since they could make a slur or an oath. Its fixed
   jokes, such as "Nood gight!", are written by hand, and aren't joined from its sounds.
9. In a duel that I start without a number, "teen", "trash" and "scum" never come to the table,
   whatever is swapped or retried.
10. A review, a refused swap or retry, and a declined offer of a draw change nothing and cost no turn.
11. A review names only swaps that were allowed then. If it shows a winning swap in a round, then
    retrying that round and following the hints always wins, at any level.
12. Apart from its hints, a retry plays just as if I'd started afresh with the same table and Gaston,
    and made the same swaps up to that round.
13. Gaston never agrees to a draw when he sees a win, as README.md defines that. He says that a draw
    needs equal scores just when I offer one during a duel and the scores differ, whoever leads and
    whether or not he sees a win. Grades, hints and his swaps take no account of offers, whether made
    or still to come.

## Other rules that a player would notice
Words and tables:
- Words that sound alike are one word with one spelling, so "pear" is listed and "pair" isn't.
  Every word has an opening, so "ice" and "eel" aren't listed.
- The sounds beside a word mustn't read as a slur or an oath. So the ending of "hard" is always
  written `-arred`, and that of "plum" `-umb`.
- `rhymes` lists all of the vocabulary's words with an ending, even those that never come to a table
  or are screened from random ones.
- No two words on a table share an ending, so each dish can become only the order shown beside it.
- A random table is ruled out by a risky word's two sounds on any plates, even if no chain of swaps
  could join them.

Typing and refusals:
- Capitals and commas don't matter, `swap A B` is the same as `A B`, `?` is `help`, and a blank line
  is `table`. The end of the input is the same as `quit`.
- `draw` is an offer only when it's the whole line, so `draw slake` is a swap. An unknown line, such
  as `retry 1 2` or `rhymes a b`, gets the list of commands.
- Two words with the same opening sound can't be swapped, since the table would repeat.
- A swap whose result isn't a word is refused with `"wink" can't take the opening of "chart": the
  result isn't in the vocabulary.` The first word is the one whose ending makes no word with the
  other's opening, or the one typed first if both fail. Both are spelled as on the table now. This
  refusal gives way to those for a word that isn't on the table and a dish that's been served.
- After a duel, `swaps`, `hint`, `draw` and any line that's read as a swap get `The duel is over.`,
  even if its words aren't on the table. `table` repeats the ending.
- The exit code is 0 whoever wins, 2 for a wrong option, and 1 if input or output fails.

Gaston, reviews and retries:
- Where Gaston sees no end, he plays for the biggest lead, at 100 for a captured dish and 10 for a dish
  with one word right. A chain that ends in a draw counts as no lead, so he prefers it to staying
  behind. He prints the menus of the chain that he chose, and no others.
- An offer of a draw isn't a swap, so it has no line in the review, and its round can't be retried.
  Gaston declines in a retry's round 1 too, and his poker face makes no difference to his answer.
- A grade counts the earlier tables and closing time as they stood then. The review writes and orders
  swaps as `swaps` had them then, however I typed mine.
- `retry` is refused while a duel is on, whatever N is. After one, N must be digits alone, so `02` is
  round 2 and `+2` is refused. A retry keeps the rounds before N, for its review and its own retries,
  and forgets the rest.
