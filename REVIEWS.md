# Reviews

## 2027-01-09, at 5bb5121
Inputs are written as for bash's `printf`. Each run below exits with 0, and gives no warning.

### Bugs, worst first
1. **A Unicode line break loses a sentence, or puts it in the wrong topic.** U+2028 and U+2029 both
   do it. They can come with pasted text, and some editors show them as ordinary new lines.
   - Input A: `# Animals\u2028un ours = a bear\nun loup = a wolf\n`
   - Input B: `Topic: Verbs\nje mange = I eat\u2028Topic: Animals\nun loup = a wolf\n`
   - Right: two sentences for A, and a card for each topic for B, by rules 2 and 13 of NOTES.md. Or
     else the line is refused, as it is for a lone CR, a vertical tab, a form feed or U+0085.
   - Seen: A gives `1 sentence on 1 card`, and "un ours" is on no card. B gives
     `card-1.svg: 2 sentences (Verbs)`, with "Topic: Animals" in the translation of "je mange".
2. **In Chromium, a card shows a run of spaces as one space.**
   - Input: `Topic: Week 1     Animals\nMeaning: loup = grey     wolf\nMeaning: un = a\nun loup = A wolf.  Look!\n`.
     Open card-1.svg in Chromium (156 was tried).
   - Right: the spaces as typed, by rules 4, 10 and 14. The key and standard output keep the topic's.
   - Seen: "Week 1 Animals", "grey wolf" and "A wolf. Look!". The topic is drawn exactly as wide as
     a different topic that's typed with one space. Titles and pieces lose their spaces too. The
     SVG's text has them all, so reading the file back doesn't show this.
3. **An example that repeats a piece is chosen over one that shows more pieces.**
   - Input: `nous nous levons = we get up\nje me lève = I get up\n`, with `--examples 1`.
   - Right: "je me lève", which has three new pieces. NOTES.md says "Each example in turn shows as
     many new pieces as it can."
   - Seen: "nous nous levons", which has two. It's still a true example, so the harm is small.

### For the owner to decide
These follow the written rules, but could hurt a teacher.
- **A near miss of `Meaning:` or `Topic:` becomes a sentence.** With the French space before a colon,
  `Meaning : loup = wolf` puts "Meaning : loup" on a card for learners to build. The same goes for
  `Topic : ᐆᒪᔪᑦ = Animals`, the spreadsheet row `Topic\tAnimals`, and an invisible character in the
  word, as in `Mean\u00ading: a = one`. Should such lines be refused?
- **Joined files run together if the first has no final newline,** even if a byte-order mark shows
  the seam. `Topic: Verbs\nje mange = I eat` and `\ufeffTopic: Animals\nun loup = a wolf` give one
  card, as in bug 1. If the first file ends in a note, the second's first line is lost. Should a
  byte-order mark inside a line be refused?
- **An edited card that's renamed to another number is still removed.** README.md says to rename a
  card to keep it, but the next run removed card-2026.svg. card-1b.svg was kept. Should a card that
  has been edited stop the run?
- **Topics whose names look alike are separate.** `Topic: Food` and `Topic: Food\u00a0` give two
  cards that are both headed "Food", as do the two ways to type `Été`. Should names be checked as
  pieces are? A no-break space also stays at the end of a translation or a meaning, so a repeat is
  printed twice, as in "wolf; wolf".
- **Syllabics that are typed in two ways count twice.** `ᕿᒻᒥᖅ = dog\nᕐᑭᒻᒥᖅ = dog\n` gives a box
  with two rows that can't be told apart in DejaVu Sans. `ᐄ` and `ᐃ\u0307` are accepted too, as
  README.md says. Should these be look-alikes?
- **A spreadsheet's extra cells become sentences.** The heading row does, as README.md says. So does
  a row of three columns whose first is empty: `\tI sleep\task Mary` puts the English "I sleep" in
  boxes, with "ask Mary" as its translation. Should that count as a third column?

### What else was tried, with nothing found
- About 2,000 random lessons with topics, meanings, word parts, repeats and long sentences, at
  `--rows` 1 to 30. A separate reader checked each card's paths, count, topic, meanings and crossings,
  the key and its order, and each topic against a run by itself. Only bug 3 showed.
- Escapes, markup, direction marks, CR LF, UTF-16, three accents on a letter, and each option's limits.
- A linked folder, links, pipes and empty files in place of old output, a card as the input, three
  runs at once, 40 kills and a slow reader of the warnings.
- A card prints on one landscape page of Letter or A4 in Chromium.
- 20,000 unrelated sentences took 7 s, and a grid of 100,000 with 300 unrelated ones took 8 s.

### What's called proved
In a scratch copy, two slips left all of the changed functions' claims proved: exiting with 0 when the
cards can't be saved, and removing the old key before noticing someone else's file with a card's name.
The program does neither, but both rules are only tested. No claim keeps the sentences in the file's
order either, and the cards depend on that order.
