# Reviews

## 2027-01-09, at 5e77830
One small bug, in speed. No wrong answer, panic or lost state was found.

### Bug: a review of twenty rounds can take over two seconds
Input, after `stet build`:

    echo "line wed, tram led, dripped rye, ripped weight, rye drip, wide dram, wham lie,\
      lied dripped, drip doubt, dyed tread, roast dare, lipped pear, dram why, rate pear,\
      lied drought, dripped why, pate rip, dram lout, wham rare, lied dripped, review" |
      tr , '\n' | tmp/main --table 32547 --level trainee

- **Right answer:** the review within two seconds. NOTES.md says "A review of twenty rounds takes two
  seconds at most."
- **What it did:** the review alone took 2.3 to 2.5 s, in each of 12 runs. On the same machine, the
  two duels in test/long_reviews.py take 0.6 to 0.7 s each, so this is about 3.5 times their work.
- **How likely:** this duel came from a search for slow ones, which also reached about 2 s at table
  87135. It covered only tables below 100,000, so there may be slower ones. In 2,400 duels of random
  and hinted swaps, the slowest review took 0.13 s.

### For the owner to decide
**A duel that stalls at 1-0 or 0-1 can't be drawn.** This is deliberate, and is the open question in
NOTES.md. The ticket has Gaston decline only in round 1 or when he sees a win, and otherwise accept
"with the score as it stands". But rule 6 says that the leader wins.
- At `--table 49`, type `crypt streamed`, `stripped poodle` and `draw`. He leads 0-1 in round 3, sees
  no win, and declines. If you follow the hints, he goes on to win 0-1 at closing time, so you type
  18 more swaps before you can retry. That's the chore that the ticket set out to end.
- At `--table 50`, type `ruck deign`, `nude raw`, `dude bread`, `dead stuck`, `brake stead` and `draw`.
  He declines though he's behind, and sees no win.
- Following the hints against the waiter at tables 0 to 299, 66 duels lasted until closing time, and
  18 of those ended at 1-0 or 0-1.
- He declines in the same words as when he sees a win, and `help` doesn't mention the score. So a
  player who knows only the ticket's rule would think that they're about to lose.

### What was tried
- 2,400 duels, counting retries, at all levels and with and without a poker face, were compared with
  a separately written model. It checked the allowed swaps, refusals, menus, scores, all four endings,
  some 7,500 offers of a draw, every grade and slip, and where `retry` goes. It also checked that each
  hinted or muttered chain is allowed and whole. All 315 retries of a winning round were won by the hints.
- Tables 0 to 99,999 were all dealt, in 0.03 s at most. So were some 300 from the whole 64-bit range.
- Odd lines: capitals, commas, tabs, CRLF, control characters, no last newline, `draw draw`, and
  retries of `0`, `+1`, `1_0` and 2^64 + 1. Also wrong and repeated options, 200,000 lines of input,
  a full disk, and the program piped into itself.
- The word list was read for misfiled words and for sounds listed twice, and none was seen.
- All the cases in ticket.jsonl and turns.jsonl match. So do those in examples.jsonl, but for the
  help's new line on `draw`.

## 2027-01-09, second review, at 5b09fae
No new bug was found. The code hasn't changed since the first review, so its findings stand. Its slow
duel took 1.9 to 2.1 s this time, which is right at the limit.

### For the owner to decide
None of these breaks a written rule, and rule 7 (a number keeps its table) bears on all three.

**The sounds beside a listed word can spell a slur.** Rule 8 allows it, since the word is in the
vocabulary. But it's what the ticket on refusals complained of: a slur "with only a hyphen in it".
- `--table 85` shows the sounds of "tarred" before anyone has moved, and they read as a slur on
  disabled people. So does `rhymes hard`, at any table. Of tables 0 to 999,999, 7,274 start with that
  word. Its sounds were shown in 202 of 10,000 duels played by the hints.
- `--table 424` shows those of "come", which read as an obscenity. 4,423 of those tables start with it.

**Two listed words can make an offensive dish.** Rule 8 covers only one word at a time.
- `--table 65830` starts with "nude teen", and `--table 911124` with "white trash".
- At `--table 5737`, the hint's first swap is `plaque blot`, which puts "black trash" on the menu.
- A search for about a dozen such phrases found them at the start of 19 of those million tables, and
  in 3 of the 10,000 duels. There will be others that weren't searched for.

**A few tables are lost before the first swap.** At `--table 143358 --level maitre`, each of the 12
first swaps is graded `losing`, and Gaston wins. The review shows no slip, and no retry can help.
Table 157430 is the only other one below 200,000 that he can force within six swaps.

### What was tried
- A real terminal: each prompt shows before the read, and Ctrl-D (also in mid-line), Ctrl-C, stopping
  and resuming, arrow keys and a non-blocking input all behave.
- A closed input or output, and a folder as input, each exit with 1. A 200 MB line, invalid UTF-8 and
  direction marks are refused, and the duel goes on. Table numbers at both ends of the range, and
  `-5`, `+7` and `007`, are taken or refused as they should be.
- All 1,000,000 tables that can come up at random were dealt, and no two are the same.
- On the 160 of those with the most first swaps, the slowest six-swap hint took 0.21 s, a bare `retry`
  0.09 s, a maitre's reply 0.03 s, and an offer of a draw under 0.01 s. A ten-minute search for slow
  reviews on 400 such tables, numbered 100,000 and up, found none over 0.9 s.
- In those 10,000 duels (tables 0 to 9,999), every pair of sounds that was printed is a listed word.
- "swap" and "draw" work as words on the table, in either order, and with or without a leading `swap`.
- The ticket's stalled duel at table 7 can be drawn after five hinted rounds.
