#!/usr/bin/env python3
"""Times the review of twenty rounds, on some of the tables with the most swaps to choose from."""
import os
import pathlib
import resource
import subprocess

# A review may take 2 seconds, with room to spare, so the real program gets half of that. It's what
# `stet test --thorough --scripts` runs. Without `--thorough`, it's a far slower development build.
program = os.environ["PROGRAM"]
limit = 8 if b"development" in pathlib.Path(program).read_bytes() else 1

# The trainee lets losing swaps go unpunished, and those take the longest to review.
duels = {
    7406: """truck dice, dine wham, dead drought, rare dipped, ripped trout, lied rout, woo dam,
        blip dipped, ruck dyed, dread doubt, ride dipped, trip dipped, bled rare, luck dyed,
        wham dipped, rip lamb, wide ram, lamb dipped, dead whip, dam drought""",
    35090: """sack slink, stoop sink, said why, slack paw, pack slaw, hoop dry, droop stink,
        rear sue, sear stoop, blot poop, steer roux, rear back, bed rack, back rye, here pot,
        pier rot, head rear, roux steak, stead here, buy rake""",
    32547: """line wed, tram led, dripped rye, ripped weight, rye drip, wide dram, wham lie,
        lied dripped, drip doubt, dyed tread, roast dare, lipped pear, dram why, rate pear,
        lied drought, dripped why, pate rip, dram lout, wham rare, lied dripped""",
}


def seconds_used():
    """Counts the processor's time, which other work on the machine doesn't add to."""
    return resource.getrusage(resource.RUSAGE_CHILDREN).ru_utime


for table, swaps in duels.items():
    command = [program, "--table", str(table), "--level", "trainee"]
    lines = [swap.strip() for swap in swaps.split(",")] + ["review"]
    start = seconds_used()
    output = subprocess.check_output(command, input="\n".join(lines), text=True)
    seconds = seconds_used() - start
    assert "\n  20. " in output, output
    assert seconds <= limit, f"table {table} took {seconds:.1f} s"
