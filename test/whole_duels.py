#!/usr/bin/env python3
"""Plays whole duels with the built program through pipes, as a person would, a line at a time."""
import contextlib
import os
import re
import subprocess


def read_turn(program):
    """Returns what's printed up to the next prompt, or to the end."""
    text = ""
    for line in program.stdout:
        text += line
        if line.startswith(("Your swap?", "What now?")):
            break
    return text


def ask(program, line):
    program.stdin.write(line + "\n")
    program.stdin.flush()
    return read_turn(program)


@contextlib.contextmanager
def sitting(table, level):
    command = [os.environ["PROGRAM"], "--table", str(table), "--level", level]
    with subprocess.Popen(command, stdin=subprocess.PIPE, stdout=subprocess.PIPE, text=True) as program:
        yield program
        assert ask(program, "quit") == "You hang up your apron. Nood gight!\n"
    assert program.returncode == 0


def hinted_swap(program):
    return re.search(r"you: (\w+ \w+) ->", ask(program, "hint"))[1]


def first_listed_swap(program):
    return re.search(r"(\w+ \w+) ->", ask(program, "swaps"))[1]


def finish(program, opening, choose):
    """Makes the chosen swap at every turn, and returns all that's said about the swaps made."""
    turns = [opening]
    while "Your swap?" in turns[-1]:
        assert len(turns) <= 20, "the duel outlasted closing time"
        turns.append(ask(program, choose(program)))
    return "".join(turns)


def retry_each_win(table, level, choose):
    """Wins again from each round whose review shows a winning swap, and returns how many do."""
    with sitting(table, level) as program:
        finish(program, read_turn(program), choose)
        review = ask(program, "review")
        rounds = re.findall(r"^  (\d+)\. .*(?:: winning|\n.*\(winning\))", review, re.M)
        for number in reversed(rounds):  # A retry forgets the later rounds.
            story = finish(program, ask(program, f"retry {number}"), hinted_swap)
            assert story.splitlines()[-2].startswith("You win"), review + story
    return len(rounds)


for level in ["trainee", "waiter", "maitre"]:
    ways = [hinted_swap, first_listed_swap]
    retries = sum(retry_each_win(table, level, choose) for table in range(10) for choose in ways)
    assert retries > 0, f"no review showed a win against the {level}"

    for table in range(5):
        with sitting(table, level) as program:
            story = finish(program, read_turn(program), hinted_swap)
        menus = re.findall(r"^  Menu: (.*)", story, re.M)
        assert len(menus) == len(set(menus)), story

        yours = len(re.findall(r"You capture and serve|as you serve", story))
        his = len(re.findall(r"and serves the", story))
        score, verdict, prompt = story.splitlines()[-3:]
        assert prompt == "What now? (review, retry, or quit)", story
        assert score.endswith(f"Served: you {yours}, Gaston {his}."), story
        expected = "You win" if yours > his else "Gaston wins" if his > yours else "It's a draw"
        assert verdict.startswith(expected), story
