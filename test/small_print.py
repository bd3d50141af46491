#!/usr/bin/env python3
"""Checks that the cards that get a warning are just those with pieces below 10 points or meanings below 8."""
import os
import pathlib
import re
import subprocess
import xml.etree.ElementTree as ElementTree


def small_points(path):
    """Gives the size of a card's pieces if they're too small, or else of any meanings that are."""
    card = ElementTree.parse(path).getroot()
    frame = card.find("*[@class='frame']")
    scale = float(re.search(r"scale\((.*)\)", frame.get("transform"))[1])
    paper_points = 72 * float(card.get("width").removesuffix("in"))
    limits = [(frame[0], 10)] + [(meaning, 8) for meaning in frame.findall(".//*[@class='meaning']")]
    for element, least in limits:
        points = int(element.get("font-size")) * scale * paper_points / int(card.get("viewBox").split()[2])
        if points < least:
            return points


def has_small_print(lesson, options):
    pathlib.Path("in").write_text(lesson, encoding="utf-8")
    command = [os.environ["PROGRAM"], "in", "-o", "cards", *options.split()]
    warnings = subprocess.run(command, check=True, capture_output=True, text=True).stderr.splitlines()
    small = [path for path in sorted(pathlib.Path("cards").iterdir()) if small_points(path)]
    assert len(warnings) == len(small), f"{len(small)} with small print, and {len(warnings)} warnings"
    for path, warning in zip(small, warnings):
        points = float(re.match(rf"frames: {path.name} has small print \((.*) points\)", warning)[1])
        assert points <= small_points(path) < points + 0.1, warning
    return bool(small)


def sweep(lesson_of_size, options=""):
    """Grows a lesson a little at a time, from large print to small."""
    results = [has_small_print(lesson_of_size(size), options) for size in range(1, 41)]
    assert not results[0] and results[-1]


def lines(pattern, count):
    return "".join(pattern.format(at, at // 7, at % 7) + "\n" for at in range(count))


sweep(lambda size: "word " * size + "= x")
sweep(lambda size: "w" * 55 + "i" * size + " = x")
sweep(lambda size: lines("{0} = x", size), "--rows 40")
sweep(lambda size: lines("{1} {2} = x", size), "--examples 40")
sweep(lambda size: lines("a = {0}", size))
sweep(lambda size: "a = " + "wwww" * size)
sweep(lambda size: f"Title: {'a long, long, long, long title ' * size}\na = x")
sweep(lambda size: f"Title: {'ww' * size}\na = x")
sweep(lambda size: f"Topic: {'a long, long, long, long, long name ' * size}\na = x")
sweep(lambda size: f"Topic: {'www' * size}\na = x")
sweep(lambda size: "".join(f"w{at} " * (at + 1) + "= x\n" for at in range(size // 2 + 1)), "--rows 1")
sweep(lambda size: "Meaning: word = x\n" + "word " * size + "= x")
sweep(lambda size: f"Meaning: a = {'w' * 60}{'i' * size * 3}\na = x")
sweep(lambda size: lines("Meaning: {0} = x\n{0} = x", size), "--rows 40")
sweep(lambda size: lines("Meaning: a = a meaning, number {0}", size) + "a = x")
