# Notes

## Open questions
- **Who marks a repeat?** SPEC.md says only "marked repeats". Here the tune does, in both of the ways
  that hymnals use: music that's played twice for new words, and a phrase that sings a whole line of
  words again. A marked repeat is always taken. A repeat of part of a line ("crown him, crown him")
  has no mark, and has to be written out in the text.
- **May a text have several tunes in the book?** Here it may, as with a hymnal's "second tune".
- **Who may change the book?** SPEC.md has no accounts, so anyone who can reach the port may.

## Rules that must always hold
1. I'm offered a tune only if every verse of my text fits it, and I'm offered every tune that does.
2. Each sung syllable appears in order, under a beat of its own, and no beat is left without one.
3. No syllable is dropped unless I marked it optional.
4. Tunes are ranked by their awkward stresses across all verses, and an audition flags just those.
5. Every pairing in the book can be sung, and is in both indexes, which list nothing else.
6. What the server has confirmed isn't lost, even if the power fails.
