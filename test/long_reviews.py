#!/usr/bin/env python3
"""Times the review of twenty rounds, on two of the tables with the most swaps to choose from."""
import os
import resource
import subprocess
import sys

# A review may take 2 seconds, but a plain `stet test --scripts` builds a program that's four times
# slower than the real one. After `stet build`, run `PROGRAM=tmp/main test/long_reviews.py 2`.
limit = float(sys.argv[1]) if sys.argv[1:] else 4 * 2

# The trainee lets losing swaps go unpunished, and those take the longest to review.
duels = {
    7406: """truck dice, dine wham, dead drought, rare dipped, ripped trout, lied rout, woo dam,
        blip dipped, ruck dyed, dread doubt, ride dipped, trip dipped, bled rare, luck dyed,
        wham dipped, rip lamb, wide ram, lamb dipped, dead whip, dam drought""",
    35090: """sack slink, stoop sink, said why, slack paw, pack slaw, hoop dry, droop stink,
        rear sue, sear stoop, blot poop, steer roux, rear back, bed rack, back rye, here pot,
        pier rot, head rear, roux steak, stead here, buy rake""",
}


def seconds_used():
    """Counts the processor's time, which other work on the machine doesn't add to."""
    return resource.getrusage(resource.RUSAGE_CHILDREN).ru_utime


for table, swaps in duels.items():
    command = [os.environ["PROGRAM"], "--table", str(table), "--level", "trainee"]
    lines = [swap.strip() for swap in swaps.split(",")] + ["review"]
    start = seconds_used()
    output = subprocess.check_output(command, input="\n".join(lines), text=True)
    seconds = seconds_used() - start
    assert "\n  20. " in output, output
    assert seconds <= limit, f"table {table} took {seconds:.1f} s"
