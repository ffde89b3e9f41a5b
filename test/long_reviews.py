#!/usr/bin/env python3
"""Times the review of twenty rounds, on some of the tables with the most swaps to choose from."""
import os
import pathlib
import random
import re
import resource
import subprocess

program = os.environ["PROGRAM"]


def is_development_build():
    """Whether this is the unoptimized program that `stet test --scripts` makes without --thorough.

    Stet doesn't tell a script which build it has. But only a development build has the runtime's
    development module, and its panic messages name that file. The game's own text can't match the
    path by accident, so the optimized build, which --thorough and the gate time, keeps its strict
    limit. If Stet renames the file, a development build gets the strict limit too, and fails.
    """
    return b"machine/development.stet" in pathlib.Path(program).read_bytes()


# A review may take 2 seconds, so the real program gets half of that, to leave room to spare. A
# development build is many times slower, and its limit only catches a gross slowdown.
limit = 8 if is_development_build() else 1

# The trainee lets losing swaps go unpunished, and those take the longest to review. The last
# three are the slowest that searches for such duels have found.
duels = {
    7406: """truck dice, dine wham, dead drought, rare dipped, ripped trout, lied rout, woo dam,
        blip dipped, ruck dyed, dread doubt, ride dipped, trip dipped, bled rare, luck dyed,
        wham dipped, rip lamb, wide ram, lamb dipped, dead whip, dam drought""",
    35090: """sack slink, stoop sink, said why, slack paw, pack slaw, hoop dry, droop stink,
        rear sue, sear stoop, blot poop, steer roux, rear back, bed rack, back rye, here pot,
        pier rot, head rear, roux steak, stead here, buy rake""",
    32547: """line wed, tram led, dripped rye, ripped weight, rye drip, wide dram, wham lie,
        lied dripped, drip doubt, dyed tread, roast dare, lipped pear, dram why, rate pear,
        lied drought, dripped why, pate rip, dram lout, wham rare, lied dripped""",
    832047: """dale who, deer chipped, dipped red, ripped do, dot pate, pot hate, pate dale,
        pale high, bait hail, bale stew, rear boo, bot hail, state dye, bale here, pate deer,
        dot sipped, hail dead, dale stew, pipped chopped, sot bale""",
    935420: """ripped drought, coal stewed, bear rye, dead rout, dripped tread, dried buy,
        dare roux, roll said, stair rout, sue roll, dare stout, troll said, tread doubt,
        tripped dead, stair roll, roux tread, dare ripped, true dry, dripped said, stair do""",
}

# Of tables 0 to 999,999, these keep the most swaps open as a duel goes on.
roomy_tables = [813334, 832047, 330180, 891227, 735780, 769906, 908430, 7406, 87135, 35090]


def seconds_used():
    """Counts the processor's time, which other work on the machine doesn't add to."""
    return resource.getrusage(resource.RUSAGE_CHILDREN).ru_utime


def play(table, lines):
    command = [program, "--table", str(table), "--level", "trainee"]
    return subprocess.check_output(command, input="\n".join(lines), text=True)


def check_review(table, swaps, most_seconds):
    start = seconds_used()
    output = play(table, swaps + ["review"])
    seconds = seconds_used() - start
    assert "\n  20. " in output, output
    assert seconds <= most_seconds, f"table {table} took {seconds:.2f} s after {swaps}"


def allowed_after(table, swaps):
    *_, listed, _ = re.split(r"Your swap\?.*|What now\?.*", play(table, swaps + ["swaps"]))
    return re.findall(r"(\w+ \w+) ->", listed)


def draw_duel(table, rng, swaps):
    """Returns twenty swaps that begin with these and leave plenty of choice, or None."""
    if len(swaps) == 20:
        return swaps
    allowed = allowed_after(table, swaps)
    longer = [swaps + [swap] for swap in rng.sample(allowed, min(8, len(allowed)))]
    longer.sort(key=lambda tried: -len(allowed_after(table, tried)))
    return next(filter(None, (draw_duel(table, rng, tried) for tried in longer)), None)


for table, swaps in duels.items():
    check_review(table, [swap.strip() for swap in swaps.split(",")], limit)

# A search finds duels at least three times as slow as any that are drawn, so these get less time.
for table in roomy_tables:
    for seed in range(2):
        check_review(table, draw_duel(table, random.Random(seed), []), limit / 3)
