# Sentence Building Frames

This program turns a teacher's approved sentences into practice cards, which it saves as SVG
pictures. It's for teachers who make their own language materials, often in Inuktitut.

A *piece* is a word, or a part of a word. A *frame* is a set of boxes that hold pieces, joined by
lines. A learner follows a line from left to right and takes one piece from each box, and can only
ever build a sentence that the teacher gave. Each card has one frame, the number of sentences that
it makes, and a few of them as examples with their translations.

## Making cards
Save this as animals.txt, in the project's folder:

    Title: Animals
    le loup dort = The wolf sleeps.
    le loup court = The wolf runs.
    le renard dort = The fox sleeps.
    le renard court = The fox runs.
    le corbeau vole = The raven flies.

Build the program once with `stet build`, and then run it:

    tmp/main animals.txt -o out/animals

It prints:

    card-1.svg: 5 sentences
    5 sentences on 1 card

Open out/animals/card-1.svg in a browser, and print it in landscape on Letter or A4. "loup" and
"renard" share a box, since "dort" and "court" suit them both. "corbeau" has its own, which only
leads to "vole". There are larger lessons to try in samples/.

**The folder's old cards are removed,** so that a withdrawn sentence doesn't linger. To keep a card
that you've edited, rename it, but not just to another number.

- `--rows` sets the most pieces in a column, which is 10 by default. If a frame's lines would cross,
  or a column would be too tall, its sentences are split among several cards.
- `--examples` sets the number of examples on a card, which is 3 by default. If an example or its
  translation wraps, each row that continues it is indented, and that card has a thin line between
  its examples.
- `--answers` also saves an answer key, which is described below.

A sentence of more than ten pieces is *long*. Long sentences only share a frame with each other, and
their cards come last in their topic. A wide frame shrinks to fit, and the rest of its card keeps
its size. If a card's pieces print below 10 points or its meanings below 8, for any reason, a line
on standard error warns of "small print" and says what to try. The card is still saved, and the exit
code is 0.

Syllabics need a font such as Euphemia, Pigiarniq, Noto Sans Canadian Aboriginal or DejaVu Sans.

## Writing the sentences
Save a UTF-8 text file with a line for each sentence: its pieces, then `=` or a tab, then its
translation. Two columns pasted from a spreadsheet will do, but see "Known limits" first.

    Title: Animals
    # A line that begins like this is a note.
    ᑐᒃᑐ|ᒥᒃ ᑕᑯ|ᔪᖓ = I see a caribou.
    ᓇᓄᕐ|ᒥᒃ ᑕᑯ|ᔪᖓ = I see a polar bear.

- A space divides words, and `|` divides the parts of a word. On a card, a part that joins on to the
  piece before it has a jigsaw knob.
- A backslash makes the next `|`, `=`, `#`, `:`, `\` or space part of the spelling, so `polar\ bear`
  is one piece.
- A sentence's line may have only one `=` without a backslash, which has to stand between its two
  halves. If a tab does too, the `=` needs a space or a tab on each side. **Such an `=` isn't
  printed,** even if it's in a spreadsheet's cell, so write `\=` for an equals sign.
- A `Title:` line gives the cards their title, which is otherwise "Build a sentence". The word may
  have any mix of capitals and small letters. A title with `=` or a tab in it is refused, since it
  could be a sentence. Write `\=` in a title, and `Title\:` or `TITLE\:` to begin a sentence with
  that word.
- A line is refused if it would begin `Title:`, `Topic:` or `Meaning:` but for spaces of any kind
  before the colon, or invisible characters inside the word or after it. `Meaning \: x = y` is a
  sentence. **So is a line with no colon,** such as a spreadsheet's row of `Topic` and `Animals`,
  with just a tab between them.
- A line, even a note, is refused if it has a hidden line end: a Unicode line or paragraph separator
  (U+2028 or U+2029), or a byte-order mark that isn't its first character.
- Two pieces, or two whole sentences, mustn't *look alike*. They do if their characters differ, but
  are the same once invisible characters are dropped, each run of spaces of any kind is one plain
  space, spaces at the ends are dropped, and the rest is in Unicode's composed form (NFC). So `é`
  looks like `e` with a combining accent. The first spelling stands, and each line with another is a
  mistake. Nothing is ever corrected for you.

## Teaching by topic
A `Topic:` line puts the sentences below it in that topic, up to the next such line. Each topic gets
the boxes and examples that its sentences would get in a file by themselves. The title and the
meanings serve every topic.

    Topic: Verbs
    ᓂᕆ|ᔪᖓ = I am eating.
    Topic: Animals
    ᑐᒃᑐ|ᒥᒃ ᑕᑯ|ᔪᖓ = I see a caribou.

- The name is printed under the title, on the topic's cards and in the answer key. It also ends each
  card's line in the list that the command prints, as in `card-2.svg: 1 sentence (Animals)`.
- Sentences above the first `Topic:` line have no topic, and their cards come first. Topics follow
  in the order of their first lines, and cards are numbered through the whole set.
- A name that's typed exactly as an earlier one continues that topic, so `Food` and `food` are two
  topics. A topic with no sentences makes no card.
- `Topic:` is read as `Title:` is, and `Topic\:` begins a sentence. A blank name is a mistake.
- **A sentence can only be in one topic,** since it's only ever on one card. Repeating it under
  another is a mistake, which names both lines. Give a review week its own file.

## Giving meanings
A line like these, anywhere in the file, gives one piece's meaning. It's printed under that piece
wherever it appears, in smaller, slanted letters, and wraps if it has more than 20 characters.

    Meaning: ᓂᕆ = eat
    Meaning: |ᔪᖅ = he
    Meaning: |ᔪᖅ = she

- A part that joins on has a bar first, so `ᔪᖅ` and `|ᔪᖅ` are different pieces.
- `Meaning:` may have any mix of capitals, and `Meaning\:` begins a sentence. Tabs, equals signs,
  backslashes and look-alike pieces are as in a sentence's line.
- **Meanings don't vary by sentence.** A piece always shows all of its meanings, as in "he; she".
- A meaning for a piece that no sentence uses is never printed, so you can reuse a word list.
- If the file has any meanings, a warning on standard error lists the pieces with "no meaning",
  ready to copy into such lines. The cards are still saved, and the exit code is 0.

## The answer key
Add `--answers` to get a key for the cards:

    tmp/main samples/inuktitut.txt -o out/inuktitut --answers

This also saves answers.html, which needs no other file. Open it in a browser, and print it on
Letter or A4. Each card begins a new page, and has all of its sentences beside their translations.
Learners look a sentence up from the left: sentences are grouped by their first piece, then by their
second and so on, in the file's order, and each comes before any that extend it.

**An old key is removed with the old cards,** even without `--answers`, so rename one to keep it.
If an editor has saved it again with a byte-order mark or other line ends, any run stops with exit
code 3 and nothing changed, until you rename or remove it. Anything else named answers.html is never
touched, and stops a run that has `--answers`.

## Exit codes
The exit code is 1 for mistakes in the file, which are listed by line, 2 for a wrong option or a file
that can't be read, and 3 if the cards or the answer key can't be saved.

## Known limits
**In the file**
- A spreadsheet's cells are taken literally. Leave out the heading row, which would become a
  sentence. Take out any quotes that the spreadsheet adds around a cell or doubles inside it, which
  would be printed as part of the spelling.
- An empty first cell shifts a spreadsheet's row. Its second cell is then read as the sentence, and
  its third as the translation.
- A blank `Title:` gives the cards and the key no title at all.
- If files are joined with neither a newline nor a byte-order mark between them, two lines run
  together and that can't be noticed. So end each file with a newline.
- Letters that merely resemble each other count as different spellings, and aren't caught as
  look-alikes. That goes for `ᕿ` and `ᕐᑭ`, for `ᐄ` and `ᐃ` with a combining dot, and for a Latin and
  a Cyrillic `a`.
- Topics' names, translations and meanings aren't checked for look-alikes. So `Food` with a no-break
  space after it is another topic than `Food`, and a meaning can seem to be printed twice.
- The samples only show the format, and no fluent speaker has checked them.

**On the cards**
- The number of cards isn't always the fewest possible. One more word in a long list can make five
  times as many: six beginnings before the same 240 nouns take 24 cards, and before 241 they take
  125.
- Text widths are estimates, and no font but DejaVu Sans has been measured. Keycap emoji, such as
  1️⃣, can run out of their box, and a tall pile of accents on one letter can stick out of its row.
- A run of spaces is kept in the SVG, but Chromium shows it as one space.

**In a run**
- A folder whose path ends in `/.`, as in `-o cards/.`, is refused with exit code 3. Write
  `-o cards` instead.
- A key that has lost the comment at its very start counts as your own file, and so can stay beside
  new cards.
- A 20,000-line file of unrelated sentences can take half a minute, and so can 200 sentences of 200
  words each.

## What's proved
A proof covers every input, while a test only tries some. `stet prove` checks the proofs, and
`stet test --scripts` runs the tests.

The proofs follow the teacher's file as far as each card's *diagram*, which is its boxes in their
columns and the lines between them, and the text that's chosen to go with it. Drawing those as SVG
is only tested, and so is writing the answer key's HTML.

**Reading the file**
- If a file is accepted, its sentences and their translations are read letter for letter, with none
  added or lost. src/format.stet has the exact format.
- At most one `=` of a sentence's or a meaning's line goes unprinted, and it has text on both sides.
  That it's set apart by spaces if there's a tab too is only tested.
- No line of an accepted file has any of Unicode's line breaks in it, or a byte-order mark after its
  first character.
- A note, or a line that begins `Title:`, `Topic:` or `Meaning:`, never becomes a sentence. Nor
  does one that would begin so but for spaces before the colon or invisible characters.
- Each sentence is in the topic that it's written under, or in none if it's above them all. The
  topics' names are as typed, letter for letter, and in the order of their first lines.
- Each piece has just the meanings that the lines give for it, letter for letter.
- No sentence is counted twice. No two sentences or pieces look alike, as "Writing the sentences"
  defines that. This includes the pieces on `Meaning:` lines.

**The diagrams**
- On all of the cards together, each approved sentence has exactly one path, piece for piece, and
  nothing else has any.
- However a learner gets to a box, an ending that suits one of its pieces suits them all, among that
  card's sentences. This is proved of the boxes before they're put in columns.
- The boxes are in an order in which no lines cross, and no column has more pieces than `--rows`.
- A card has only sentences of its own topic. Cards with no topic come first, and then each topic's
  in turn.
- A long sentence never shares a card with a short one, and its card comes after all of theirs in
  its topic.
- Once the file is read, meanings play no part in the diagrams, their counts or which card a
  sentence is on.
- Splitting the sentences among cards always ends. It can't crash, unless memory runs out or a count
  of pieces overflows 64 bits.

**The text that's chosen for a card and for the key**
- Each card gets its own diagram and topic, and its count is the number of sentences that the
  diagram spells.
- It has as many examples as were asked for, or all of its sentences if it has fewer. Each is a
  different sentence of that card, with the teacher's spelling and that sentence's translations.
- The text under a piece is all of its meanings, joined by "; ", and nothing else.
- The answer key has a section for each card, under its topic and number. That lists each sentence
  that the card's diagram spells, once, with all of its translations, and no other sentence.

**Saving**
- Only the cards made from the given file and options are saved, and their key if it's asked for.
  If any of them isn't written, saving fails. That the command then says so is only tested.
- No file is overwritten. One is only removed if it's named card-DIGITS.svg or answers.html, isn't a
  link, and begins with the comment that this program puts at the top of a card or a key. A card
  that you've edited may still have that comment.
- Every card and key that's made has such a name and comment, so a later run will know it.
- The old key goes first, and then all of the old cards. Only then are the new cards saved, and the
  new key comes last. Nothing is changed if an edited key is found. Recognizing a key, edited or
  not, is only tested.

The proofs take Stet's libraries on trust, and don't cover another program changing the folder
during a run.

## What's only tested
**Reading the file.** Tests check which files are accepted, and that a line with a mistake is reported
and not just skipped. They also check that the title is read, that sentences and meanings keep the
file's order, and that a repeated meaning counts once. test/lookalikes.py compares the lines that are
listed as look-alikes with a plain model.

**Choosing what goes on a card.** The proofs would allow a card for each sentence, so only tests
show that sentences are merged at all. They check that a few short, untangled sentences stay on one
card, and that all that can be stacked on it is. They also check which examples are chosen, that
meanings don't change them, and that each topic gets the same boxes and examples as it would by
itself.

**Drawing.** Tests check that drawing doesn't crash, and that the SVG has the diagram's paths and
the chosen text. They follow its lines by their coordinates, for up to 100,000 sentences, and
compare what they read with the answer key's HTML. They also check that the lines keep clear of the
boxes and of each other, and that none ends without a stop.

**Fitting the text.** Tests check where meanings wrap, and that a wide frame shrinks alone. They
check that just the rows that continue an example or a translation are indented, and that just their
cards have lines between the examples. test/fits.py has Chromium check that text stays in its box
and on the card, and that the title, topic, count, frame, examples, lines between them and legend
keep clear of each other. It tries every character of DejaVu Sans, and is skipped on a machine that
lacks that font or Chromium.

**The answer key.** Tests compare its order with a plain model, and check the titles, topics and
counts that it shows. test/printed_key.py has Chromium check its pages and sizes, and that nothing
is cut off.

**Saving.** Tests check that a run stops before anything is changed if someone else's file has a
card's name, or is named answers.html when a key is asked for. Simulations check that a kill, a
power cut or a failing disk leaves only whole cards of one set, and a key only beside all of its own
cards. They also check that no other file is harmed, that running again puts the folder right, and
that two runs at once leave one run's cards and key.

**What the command says.** Tests check the list of cards, the warning of pieces that have no
meaning, and the exit codes, including that 0 means that everything was saved. test/small_print.py
works out each card's points from its SVG, and checks that just those with small print get a
warning.

## Finding your way in the code
src/main.stet is the command. src/lesson.stet reads the teacher's file, src/deck.stet splits its
sentences among cards, src/page.stet and src/answers.stet set out a card and the key, and
src/folder.stet saves them. A module's tests are beside it, and those of the whole command are in
src/main.tests and src/command/. NOTES.md has the rules that must always hold, and the finer points
that this page leaves out.
