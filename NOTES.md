# Notes

## Open questions
- **What counts as tangled?** The spec doesn't say. Here a frame is tangled if two of its lines
  would cross, since a learner could change lines there and read a sentence that nobody approved.
  A frame is also split if a column would hold more pieces than fit on a card.
- **May one spelling be divided in two ways?** Here it's refused, with both line numbers. Keeping
  both would count one sentence twice, and keeping one would overrule the teacher.

## Rules that must always hold
1. A learner can never read a sentence that I didn't approve.
2. Every sentence that I gave can be read on exactly one card.
3. Pieces share a box only when the same continuations suit them all.
4. My spelling and my characters come out exactly as I typed them.
5. The number on a card is how many sentences can be read on it, and its examples are among them,
   with my translations.
6. Lines never cross each other or run through a box.
7. Making cards never harms a file that isn't a card.
