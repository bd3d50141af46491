#!/usr/bin/env python3
"""Has Chromium lay out and print answer keys, and checks their pages, sizes and margins."""
import os
import pathlib
import re
import shutil
import subprocess
import sys

# Lists what's wrong at the width that A4, the narrower paper, has between its margins.
MEASURE = """
document.documentElement.style.width = "180mm";
const paper = document.documentElement.getBoundingClientRect(), faults = [];
for (const element of document.querySelectorAll("h1, h2, td:first-child, p")) {
  const range = document.createRange();
  range.selectNodeContents(element);
  const text = range.getBoundingClientRect(), place = element.getBoundingClientRect();
  const name = element.textContent.slice(0, 20);
  if (text.right > place.right || place.right > paper.right) faults.push(`${name} sticks out`);
  if (parseFloat(getComputedStyle(element).fontSize) * 72 / 96 < 11) faults.push(`${name} is small`);
  if (element.innerText != element.textContent) faults.push(`${name} isn't shown as typed`);
}
document.body.textContent = `Faults: ${faults.join(", ") || "none"}`;
"""


def chromium(key, *options):
    pathlib.Path("page.html").write_text(key, encoding="utf-8")
    command = ["chromium", "--headless", "--no-sandbox", "--user-data-dir=profile", *options, "page.html"]
    return subprocess.run(command, check=True, capture_output=True, text=True, timeout=120).stdout


def key_for(lesson):
    pathlib.Path("in").write_text(lesson, encoding="utf-8")
    command = [os.environ["PROGRAM"], "in", "-o", "cards", "--rows", "1", "--answers"]
    subprocess.run(command, check=True, capture_output=True)
    return pathlib.Path("cards/answers.html").read_text(encoding="utf-8")


if not shutil.which("chromium"):
    pathlib.Path(os.environ["SKIP_FILE"]).write_text("it needs Chromium")
    sys.exit()

long_word, long_text = "ᖃᐅᔨᓴᖅᑕᐅᓯᒪᙱᑦᑐᖅ" * 20, "Who will mow my WARM meadow? " * 30
key = key_for(f"Title: {long_word}\n{long_word} = {long_word}\n{long_text} = {long_text}\na\\ \\ b = c  d\n"
              f"Topic: {long_word}\ne = f\nTopic: {long_text}\ng = h\nTopic: two  spaces\ni = j")
faults = re.search("<body>(.*)</body>", chromium(f"{key}<script>{MEASURE}</script>", "--dump-dom"), re.S)[1]
assert faults.strip() == "Faults: none", faults

# Three short sections take three pages.
key = key_for("a = 1\nb = 2\nTopic: Animals\nc = 3")
assert not re.search(r"src=|href=|url\(|@import", key), "it needs another file"
for paper in "letter", "A4":
    chromium(f"{key}<style>@page {{ size: {paper} }}</style>", "--print-to-pdf=key.pdf")
    assert len(re.findall(rb"/Type /Page\b", pathlib.Path("key.pdf").read_bytes())) == 3, paper
