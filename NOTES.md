# Notes

## Rules that must always hold
1. A learner is never shown, as a sentence, anything that the teacher didn't approve as one, such as
   a topic's name.
2. Every sentence that the teacher gave can be read on exactly one card, or its line is refused. It
   comes out exactly as it was typed, as do meanings, translations and topics' names. A spelling is
   never corrected.
3. Pieces share a box only when the same continuations suit them all, among that card's sentences.
4. No two pieces or sentences on the cards look alike, as README.md defines that.
5. A card has only sentences that were written under its topic, and a long sentence, of more than
   ten pieces, never shares a card with a short one.
6. The number on a card is how many sentences can be read on it. Its examples are among them, and
   the answer key lists exactly those sentences under it. Both have the teacher's translations, and
   neither has a sentence twice.
7. Under each piece are just the meanings that the teacher gave for it, and they never change what
   can be built on a card.
8. Lines never cross, touch only where they part or meet, and never run through a box. Text keeps
   to its own place on the card.
9. Even if it's interrupted, a run never harms a file that isn't one of its cards or its answer key,
   and never leaves an answer key beside another run's cards.

## Other rules

### Reading the file
- Spaces are Unicode's White_Space, and invisible characters are its Default_Ignorable_Code_Point.
  Text is blank if it has only those, and a note, a title, a topic or a meaning may be indented with
  them.
- A run of spaces between words is one word break, and spaces around a translation are dropped.
- Any line may begin with one byte-order mark, which is dropped, so that files can be joined.
- A tab before the colon of `Title:`, `Topic:` or `Meaning:` is a mistake, as a space is. A space
  inside the word, or one with a backslash, leaves the line a sentence.
- If a tab and an `=` both divide a line, a no-break space or one with a backslash doesn't count as
  the space beside the `=`, since it's part of the spelling.
- A line is refused if it has no translation, a third column, a blank piece, a control character, an
  unknown backslash escape, a second title, or a `#` at its start with no space after it.
- One spelling that's divided in two ways is refused, with both line numbers, even in two topics.
- A sentence that's repeated within a topic counts once, and keeps each of its different
  translations. The sentences above the first `Topic:` line count as a topic of their own for this.

### Listing mistakes
- Only newlines count when lines are numbered.
- A line is listed once. Its first hidden line end or control character comes before any other
  mistake, and its first look-alike piece comes before its whole sentence. A message may show an
  invisible character by its code, as in `\u{fe00}`.
- A line that's refused for a look-alike piece isn't its sentence's first spelling. A piece's first
  spelling stands even if its line is refused for another look-alike or for how it's divided.
- Until it's mended, a line that can't be read isn't compared with the others, and a refused `Topic:`
  line doesn't end the topic above it.

### Boxes and cards
- The same file and options always give the same cards.
- A whole word and a word part that joins on never share a box.
- Pieces in a box come in the order in which they follow the first of its shortest beginnings. That's
  the file's order, unless splitting has regrouped the sentences.
- A box that's too tall is shared out evenly among cards.
- Each example in turn is the sentence with the most pieces that no earlier example has shown. A new
  piece counts each time that it occurs in the sentence.

### What's printed
- A card's own wording is in English.
- A sentence is never broken across a frame's rows. The whole card is only drawn smaller if it's
  still too tall once a wide frame has shrunk, or if one word of its title, its topic or a
  translation is too wide.
- A title and a topic's name wrap at plain spaces. In the key, the name has a heading of its own.
- A piece's meanings are joined before they're wrapped, and their characters are counted as a reader
  counts them. They only break at a plain space, so a long word widens its box.
- If a word of an example reaches into the translations' column, its translation goes below it. A
  word is never broken, so an example with one that's wider than the card shrinks alone, along with
  its indent.
- A second translation isn't indented, and nor is one that has gone below its example, so neither
  gives a card lines between its examples.
- In the answer key, a group's earliest sentence is the earliest on that card. A word that's wider
  than its column is broken there, since it can't be shrunk or cut off. A translation that wraps is
  indented, and a sentence that wraps isn't.

### Warnings
- Warnings only come once all of the cards are saved.
- A warning of small print rounds the size down. It's the pieces' size, unless only the meanings are
  too small.
- The "no meaning" warning has a space between pieces, and keeps their invisible characters, so that
  they can be copied. A file "has meanings" even if none of them is printed.

### Saving
- With ten cards or more, the numbers in the files' names are padded, as in card-01.svg.
- Nothing is changed if a line is refused, there are no sentences, or the folder has something named
  like a card that this program didn't make.
- A card that's renamed answers.html isn't an answer key, and a key with a card's name isn't a card.
- answers.html is an edited key if it begins with a key's whole comment, but has a byte-order mark
  before that, even in UTF-16, or anything but a plain newline after it.
- If answers.html can't be read, a run stops with exit code 3 and nothing changed, even without
  `--answers`, since it could be an old key.
- The old key and cards go even if saving then fails, so that a withdrawn sentence can't linger. So a
  run that's interrupted, or can't save a card, may leave only some of the cards or none.
- A kill may leave a hidden temporary file, which only goes when a card or a key of the same name is
  saved.
