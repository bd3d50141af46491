# Sentence Building Frames

Merges a teacher's approved sentences into branching word boxes, and saves them as SVG practice
cards. A learner follows a line from left to right, taking one piece from each box, and can only
ever build a sentence that the teacher gave. A collection that would need crossing lines, or is too
tall, is split among several cards. Each shows its number of sentences and a few translated examples.

## Making cards

    stet build
    tmp/main samples/inuktitut.txt -o out/inuktitut
    tmp/main samples/french.txt -o out/french --rows 6 --examples 2

This saves card-1.svg, card-2.svg and so on. Open one in a browser, and print it in landscape on
Letter or A4. `--rows` is the most pieces in a column (10 by default), and `--examples` is the number
of examples on a card (3). **The folder's old cards are removed,** so that a withdrawn sentence
doesn't linger. To keep a card that you've edited, rename it.

Syllabics need a font such as Euphemia, Pigiarniq, Noto Sans Canadian Aboriginal or DejaVu Sans.
The samples only show the format, and no fluent speaker has checked them.

## Writing the sentences
Save a UTF-8 text file with a line for each sentence: its pieces, then `=` or a tab, then its
translation. Two columns pasted from a spreadsheet will do.

    Title: Animals
    # A line that begins like this is a note.
    ᑐᒃᑐ|ᒥᒃ ᑕᑯ|ᔪᖓ = I see a caribou.
    ᓇᓄᕐ|ᒥᒃ ᑕᑯ|ᔪᖓ = I see a polar bear.

- A space divides words, and `|` divides the parts of a word. On a card, a part that joins on to the
  piece before it has a jigsaw knob.
- A backslash makes the next `|`, `=`, `#`, `\` or space part of the spelling, so `polar\ bear` is
  one piece.

The exit code is 1 for mistakes in the file, which are listed by line, 2 for a wrong option or a file
that can't be read, and 3 if the cards can't be saved.

## What's proved
These hold for the sentences as they've been read from the file, and the frames before they're drawn:
- Each approved sentence can be read in exactly one frame, piece for piece, and nothing else can be
  read in any.
- However a learner gets to a box, an ending that suits one of its pieces suits them all, among that
  frame's sentences.
- A frame's count is the number of different sentences in it, and its examples are chosen from them.

It's also proved that a file is only removed after it has passed the test for being one of this
program's cards, that old cards go before new ones are saved, and that no file is overwritten.

**Checked on every run:** the boxes of each card are in an order in which no lines cross.

**Only tested:**
- Reading the file, and keeping its spelling on the cards.
- That the picture has the same paths as the frame, and shows the right count and translations. The
  tests follow the SVG's lines by their coordinates, for up to 100,000 sentences.
- That drawn lines and boxes keep clear of each other, and that columns keep to `--rows`.
- That everything which can be merged or stacked within a frame is, and that splitting always ends.
- Telling a card from another file, by its name and its first line.

The number of cards isn't always the fewest possible. Text widths are estimates, which were only
checked by eye, in DejaVu Sans. A 20,000-line file of unrelated sentences takes about half a minute.
