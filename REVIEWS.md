# Reviews

## 2027-01-09, at 5bb5121
Inputs are written as for bash's `printf`. Each run below exits with 0, and gives no warning.

### Bugs, worst first
1. **A Unicode line break loses a sentence, or puts it in the wrong topic.** U+2028 and U+2029 both
   do it. They can come with pasted text, and some editors show them as ordinary new lines.
   - Input A: `# Animals\u2028un ours = a bear\nun loup = a wolf\n`
   - Input B: `Topic: Verbs\nje mange = I eat\u2028Topic: Animals\nun loup = a wolf\n`
   - Right: two sentences for A, and a card for each topic for B, by rules 2 and 13 of NOTES.md. Or
     else the line is refused, as it is for a lone CR, a vertical tab, a form feed or U+0085.
   - Seen: A gives `1 sentence on 1 card`, and "un ours" is on no card. B gives
     `card-1.svg: 2 sentences (Verbs)`, with "Topic: Animals" in the translation of "je mange".
2. **In Chromium, a card shows a run of spaces as one space.**
   - Input: `Topic: Week 1     Animals\nMeaning: loup = grey     wolf\nMeaning: un = a\nun loup = A wolf.  Look!\n`.
     Open card-1.svg in Chromium (156 was tried).
   - Right: the spaces as typed, by rules 4, 10 and 14. The key and standard output keep the topic's.
   - Seen: "Week 1 Animals", "grey wolf" and "A wolf. Look!". The topic is drawn exactly as wide as
     a different topic that's typed with one space. Titles and pieces lose their spaces too. The
     SVG's text has them all, so reading the file back doesn't show this.
3. **An example that repeats a piece is chosen over one that shows more pieces.**
   - Input: `nous nous levons = we get up\nje me lève = I get up\n`, with `--examples 1`.
   - Right: "je me lève", which has three new pieces. NOTES.md says "Each example in turn shows as
     many new pieces as it can."
   - Seen: "nous nous levons", which has two. It's still a true example, so the harm is small.

### For the owner to decide
These follow the written rules, but could hurt a teacher.
- **A near miss of `Meaning:` or `Topic:` becomes a sentence.** With the French space before a colon,
  `Meaning : loup = wolf` puts "Meaning : loup" on a card for learners to build. The same goes for
  `Topic : ᐆᒪᔪᑦ = Animals`, the spreadsheet row `Topic\tAnimals`, and an invisible character in the
  word, as in `Mean\u00ading: a = one`. Should such lines be refused?
- **Joined files run together if the first has no final newline,** even if a byte-order mark shows
  the seam. `Topic: Verbs\nje mange = I eat` and `\ufeffTopic: Animals\nun loup = a wolf` give one
  card, as in bug 1. If the first file ends in a note, the second's first line is lost. Should a
  byte-order mark inside a line be refused?
- **An edited card that's renamed to another number is still removed.** README.md says to rename a
  card to keep it, but the next run removed card-2026.svg. card-1b.svg was kept. Should a card that
  has been edited stop the run?
- **Topics whose names look alike are separate.** `Topic: Food` and `Topic: Food\u00a0` give two
  cards that are both headed "Food", as do the two ways to type `Été`. Should names be checked as
  pieces are? A no-break space also stays at the end of a translation or a meaning, so a repeat is
  printed twice, as in "wolf; wolf".
- **Syllabics that are typed in two ways count twice.** `ᕿᒻᒥᖅ = dog\nᕐᑭᒻᒥᖅ = dog\n` gives a box
  with two rows that can't be told apart in DejaVu Sans. `ᐄ` and `ᐃ\u0307` are accepted too, as
  README.md says. Should these be look-alikes?
- **A spreadsheet's extra cells become sentences.** The heading row does, as README.md says. So does
  a row of three columns whose first is empty: `\tI sleep\task Mary` puts the English "I sleep" in
  boxes, with "ask Mary" as its translation. Should that count as a third column?

### What else was tried, with nothing found
- About 2,000 random lessons with topics, meanings, word parts, repeats and long sentences, at
  `--rows` 1 to 30. A separate reader checked each card's paths, count, topic, meanings and crossings,
  the key and its order, and each topic against a run by itself. Only bug 3 showed.
- Escapes, markup, direction marks, CR LF, UTF-16, three accents on a letter, and each option's limits.
- A linked folder, links, pipes and empty files in place of old output, a card as the input, three
  runs at once, 40 kills and a slow reader of the warnings.
- A card prints on one landscape page of Letter or A4 in Chromium.
- 20,000 unrelated sentences took 7 s, and a grid of 100,000 with 300 unrelated ones took 8 s.

### What's called proved
In a scratch copy, two slips left all of the changed functions' claims proved: exiting with 0 when the
cards can't be saved, and removing the old key before noticing someone else's file with a card's name.
The program does neither, but both rules are only tested. No claim keeps the sentences in the file's
order either, and the cards depend on that order.

## 2027-01-09, again, at 76f9891
This looked where the review above didn't. The code is the same, so its three bugs are still open.
Inputs are written as for bash's `printf`.

### Bugs, worst first
1. **An `=` at the start or end of a sentence, a translation or a meaning is silently dropped.**
   - Input A, two cells from a spreadsheet: `deux et deux =\ttwo and two =\n`
   - Input B: `un sourire\t=)\n`
   - Input C, with `=` as grammars use it for a clitic: `Meaning: lu = one\nMeaning: =lu = and\nlu x = y\n`
   - Right: the `=` is kept, or else the line is refused, as it is for an `=` in the middle of a cell
     ("more than one = or tab divides this line"). Rule 4 of NOTES.md says that a spelling may be
     refused and is never corrected, and README.md says that pasted columns are taken literally.
   - Seen: exit code 0, and no word about the `=`. A's card and key have "deux et deux", which the
     teacher didn't write, and "two and two". B's translation is ")". C prints "one; and" under the
     word "lu", though "and" wasn't given for it.
   - A test accepts `c\t=\ttwo`, where the `=` has a cell to itself. That loses nothing.
2. **A folder whose path ends in `/.` is refused.** The harm is small, since nothing is lost.
   - Input: any good file, with `-o cards/.`, whether or not the folder is there.
   - Right: the cards are saved in cards, as they are with `-o .`, `-o cards/` and `-o cards/./`.
   - Seen: exit code 3, and `couldn't save the cards: "(an invalid path, such as one with a name
     that's empty, . or .., or contains a slash)": the path or the operation is invalid`.

### For the owner to decide
Each of these follows the written rules, or is a gap that README.md names. All exit with 0.
- **A key that an editor has saved again can stay beside new cards.** Make a key, give it CR LF line
  ends or a byte-order mark, mend a sentence, and run again without `--answers`. The cards are
  replaced, and the key stays with the withdrawn sentence, with no warning. It still says that this
  program made it. Rule 12 wants it gone, and rule 7 spares what may not be a key. Should it stop the
  run, as an unreadable one does?
- **A wrapped example looks like two examples.** Give "Ma grand-mère prépare tranquillement la bannique
  pendant que nous dormons = My grandmother calmly makes the bannock while we are sleeping", and the
  same for "Mon grand-père". The card has four rows, spaced almost evenly, each with English beside it.
  One reads "bannique pendant que nous dormons", which isn't an approved sentence. The key has a rule
  between sentences, and indents a wrapped translation. Should a card do the same?
- **One more word can make five times as many cards.** Put each of "je vois", "tu vois", "il voit",
  "nous voyons", "vous voyez" and "ils voient" in turn before the same 240 nouns, and there are 24
  cards. With 241 nouns there are 125, though 25 would do. Does that matter for a long word list?
- **Keycap emoji run out of their place.** With `1️⃣2️⃣3️⃣4️⃣ = one two three four`, Chromium and Noto Color
  Emoji draw the piece past both sides of its box, and the example over its translation. Rule 6
  forbids that, but README.md only vouches for DejaVu Sans. Should emoji be covered?
- **A blank `Title:` gives cards and a key with no title,** and not "Build a sentence". A blank
  `Topic:` is a mistake. Should this be one too?

### What else was tried, with nothing found
- All 1,111,997 characters that a line may hold, in a piece, a translation, a meaning and a topic.
  Each came back unchanged from the SVG, the key and standard output, by Python's XML and HTML readers.
- 590 full grids of up to three columns, some shuffled, at `--rows` 1 to 12. Each was shared out
  evenly, on the fewest cards that even shares allow.
- Options in other orders and forms, 20 odd names for the file and the folder, including ones that
  aren't UTF-8, and input from a pipe or through a link.
- A limit on file size, a full standard output, and a folder that's moved while a run waits for its
  lock. Each run failed with a message, and none left a part of a card.
- test/fits.py without the font and exact text rendering that it forces. No text left its box
  sideways. It then reports other overlaps, for tall characters and tiny print, which look like
  rounding in Chromium's measurements but weren't checked by eye.
- Times: 518,400 sentences in a grid took 5 s, and 98,985 in a grid with holes 5 s. 20,000 topics took
  3 s. 2,000 unrelated sentences took 8 s at about 25 words each, and 14 s at 6 words with
  `--rows 200`. 200 sentences of about 200 words took 34 s.
