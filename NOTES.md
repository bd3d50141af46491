# Notes

## Open questions
- **Should a sentence that wraps in the answer key be indented too?** Here it isn't, since the rule
  is about cards. The key has a line between its sentences, and indents a wrapped translation.

## Rules that must always hold
1. A learner can never read a sentence that I didn't approve.
2. Every sentence that I gave can be read on exactly one card.
3. Pieces share a box only when the same continuations suit them all, among that card's sentences.
4. My spelling and my characters come out exactly as I typed them. A spelling may be refused, and is
   never corrected.
5. The number on a card is how many sentences can be read on it, and its examples are among them,
   with my translations and none twice.
6. Lines never cross, touch only where they part or meet, and never run through a box. Text keeps
   to its own place on the card.
7. Even if it's interrupted, a run never harms a file that isn't one of its cards or its answer key.
8. No two pieces or sentences on my cards look alike, as README.md defines that.
9. A long sentence, of more than ten pieces, never shares a card with a short one.
10. Under each piece are just the meanings that I gave for it, exactly as typed, and they never
    change what can be built on a card.
11. The answer key lists under each card exactly the sentences that can be read on it, once each,
    with my spelling and translations.
12. Even after an interrupted run, an answer key is never left beside another run's cards.
13. A card has only sentences that I wrote under its topic.
14. A topic's name comes out exactly as I typed it, and never becomes a sentence.
15. Learners are never shown, as a sentence, something that I didn't give as one.
16. Every sentence that I gave is on a card as I typed it, or its line is refused.

## Other rules
- Spaces are Unicode's White_Space, and invisible characters are its Default_Ignorable_Code_Point.
- A run of spaces between words is one word break, and spaces around a translation are dropped.
- Any line may begin with one byte-order mark, which is dropped, so that files can be joined.
- Only newlines count when lines are numbered. A line is listed for its first hidden line end or
  control character, before any other mistake.
- Text is blank if it has only spaces and invisible characters. A note, a title, a topic or a
  meaning may be indented with those.
- A tab before the colon of `Title:`, `Topic:` or `Meaning:` is a mistake, as a space is. A space
  inside the word, or one with a backslash, leaves the line a sentence.
- If a tab and an `=` both divide a line, a no-break space or one with a backslash doesn't count as
  the space beside the `=`, since it's part of the spelling.
- A sentence that's repeated within a topic counts once. If it's an example, each of its different
  translations is shown.
- The sentences above the first `Topic:` line count as a topic of their own when repeats are checked.
- Look-alikes, and how a spelling is divided, are checked across the whole file, whatever the topics.
- Topics' names aren't checked for look-alikes, so two that are typed differently are two topics.
- A `Topic:` line that's refused doesn't end the topic above it until it's mended.
- A line is refused if it has no translation, a third column, a blank piece, a control character, an
  unknown backslash escape, a second title, or a `#` at its start with no space after it.
- One spelling that's divided in two ways is refused, with both line numbers.
- A line is listed once, for its first look-alike piece, or else for its whole sentence. Its
  message may show an invisible character by its code, as in `\u{fe00}`.
- A line that's refused for a look-alike piece isn't its sentence's first spelling. A piece's first
  spelling stands even if its line is refused for another look-alike or for how it's divided.
- A line that can't be read as a sentence and a translation, or as one piece and a meaning, isn't
  compared until it's mended.
- If any line is refused, or there are no sentences, the folder isn't touched.
- A whole word and a word part that joins on never share a box.
- Pieces in a box come in the order in which they follow the first of its shortest beginnings. That's
  the file's order, unless splitting has regrouped the sentences.
- A frame is tangled, and is split, if two of its lines would cross or a column would be too tall.
- A box that's too tall is shared out evenly among cards.
- Each example in turn shows as many new pieces as it can. The same file and options always give the
  same cards.
- A wide frame shrinks alone, and a sentence is never broken across its rows. The whole card is only
  drawn smaller if it's still too tall, or one word of its title, its topic or a translation is too
  wide.
- A topic's name wraps at plain spaces, as a title does. In the key, it has a heading of its own.
- A piece's meanings are joined and then wrapped, into rows of up to 20 characters as a reader counts
  them. They only break at a plain space, so a longer word widens its box.
- If a word of an example reaches into the translations' column, its translation goes below it. A
  word is never broken, so an example with one that's wider than the card shrinks alone.
- An example's indent shrinks with it. A second translation isn't indented, and nor is one that has
  gone below its example, so neither gives a card lines between its examples.
- Warnings of small print only come once all of the cards are saved. They round the size down. It's
  the pieces' size, unless only the meanings are too small.
- The "no meaning" warning has a space between pieces, and keeps their invisible characters, so that
  they can be copied. A file "has meanings" even if none of them is printed.
- In the answer key, a group's earliest sentence is the earliest on that card. A word that's wider
  than its column is broken there, since it can't be shrunk or cut off.
- A card's own wording is in English, and its title is "Build a sentence" unless the file gives one.
- With ten cards or more, the numbers in the files' names are padded, as in card-01.svg.
- If the folder has something named like a card that this program didn't make, nothing is changed.
- A card that's renamed answers.html isn't an answer key, and a key with a card's name isn't a card.
- answers.html is an edited key if it begins with a key's whole comment, but has a byte-order mark
  before that, even in UTF-16, or anything but a plain newline after it.
- If answers.html can't be read, a run stops with exit code 3 and nothing changed, even without
  `--answers`, since it could be an old key.
- The old key and cards go first, even if saving then fails, so that a withdrawn sentence can't
  linger. The new key is saved last, so it's only ever beside a whole set.
- A run that's interrupted, or can't save a card, may leave only some of the cards or none, but never
  old and new ones together. A kill may also leave a hidden temporary file, which only goes when a
  card or a key of the same name is saved.
