#!/usr/bin/env python3
"""Plays whole duels with the built program through pipes, as a person would, a line at a time."""
import os
import re
import subprocess


def read_turn(program):
    """Returns what's printed up to the next prompt, or to the end."""
    text = ""
    for line in program.stdout:
        text += line
        if line.startswith(("Your swap?", "What now?")):
            break
    return text


def ask(program, line):
    program.stdin.write(line + "\n")
    program.stdin.flush()
    return read_turn(program)


def follow_hints(table, level):
    """Takes the chef's advice at every turn, and returns all that's said about the swaps made."""
    command = [os.environ["PROGRAM"], "--table", str(table), "--level", level]
    with subprocess.Popen(command, stdin=subprocess.PIPE, stdout=subprocess.PIPE, text=True) as program:
        turns = [read_turn(program)]
        while "Your swap?" in turns[-1]:
            assert len(turns) <= 20, "the duel outlasted closing time"
            advice = re.search(r"you: (\w+ \w+) ->", ask(program, "hint"))[1]
            turns.append(ask(program, advice))
        assert ask(program, "quit") == "You hang up your apron. Nood gight!\n"
    assert program.returncode == 0
    return "".join(turns)


for level in ["trainee", "waiter", "maitre"]:
    for table in range(5):
        story = follow_hints(table, level)
        menus = re.findall(r"^  Menu: (.*)", story, re.M)
        assert len(menus) == len(set(menus)), story

        yours = len(re.findall(r"You capture and serve|as you serve", story))
        his = len(re.findall(r"and serves the", story))
        score, verdict, prompt = story.splitlines()[-3:]
        assert prompt == "What now? (review, retry, or quit)", story
        assert score.endswith(f"Served: you {yours}, Gaston {his}."), story
        expected = "You win" if yours > his else "Gaston wins" if his > yours else "It's a draw"
        assert verdict.startswith(expected), story
