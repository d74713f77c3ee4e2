# Notes

## Open questions
None.

## Rules that must always hold
1. I'm offered a tune only if every verse of my text fits it, and I'm offered every tune that does.
2. Syllables are sung in the line's order, each under a beat of its own, and go back only where the
   tune says, by just as far. No beat is left without one, and none is dropped unless I marked it
   optional.
3. Tunes are ranked by their splits and then their awkward stresses, so none that splits a word of my
   text is above one that doesn't. MATCH counts every one of those in every verse, an audition flags
   them, and neither counts or flags anything else.
4. Every pairing in the book can be sung, and is in both indexes, which list nothing else.
5. What the server has confirmed isn't lost, even if the power fails.
6. Two words with an em dash, an en dash or a horizontal bar between them never share a beat, unless
   their text was already saved that way.
7. A text gets the same tunes and auditions whichever of the three visible hyphens I use, with or
   without soft hyphens, and whether or not I type a space after a dash that ends a word.
8. A text that runs into a `TEXT` or `CORRECT TEXT` heading after its last whole word is refused,
   with or without a line ending between them.
9. After a SELECT that's refused, I can't adopt anything until one succeeds. A plain ADOPT puts in the
   book only the text and the tune that my last audition showed me, as they were then.
10. A correction changes only the text or tune that I name, and neither adds nor loses a pairing. One
    that's refused changes nothing.
11. A number has the same place in an index whichever script's digits I write it in.

## Other rules
These are the ones that neither SPEC.md nor README.md gives.

**Requests**
- Any Unicode space, such as a tab, a no-break space or a word processor's manual line break, counts
  as a space everywhere.
- The limits on a line's and an upload's bytes count all that's sent, even what's then ignored.
- Each reply is sent as soon as it's ready, even if more requests have arrived.
- An upload that's refused for lack of memory leaves the connection open. That can happen a little
  before the book is full, while many other uploads are waiting their turn.

**Texts**
- `*`, `~`, `-` and parentheses are always marks. Every syllable needs a letter, so verse numbers and
  punctuation that stands alone are refused.
- A dash is between two words if there's a letter on each side of it before any space. So the dashes
  in `God —my` and `God—” my` are punctuation, and stay where they're typed. Of two dashes with only
  punctuation between, as in `God—”—my`, just the first ends a word. No other punctuation ends one, so
  `am/with` is one syllable.
- A line with only soft hyphens is blank, and they don't hide END or TEXT. A refusal quotes a word
  with plain hyphens and no soft ones.
- A forgotten END is reported before any other fault in the verses. The one refusal covers all that
  was sent up to the next END, so both texts have to be sent again. Byte-order marks are ignored in
  looking for the second TEXT.
- Verses needn't have the same shape, though then no tune may fit. A refrain is written out in each
  verse.
- A saved text stays as it was read, and so do its pairings, even if it would now be refused. To have
  it read afresh, CORRECT it.

**Tunes**
- A line's number and a step's may have leading zeros. An audition prints them without.
- Between repeat signs, a numbered phrase such as `1=./` sings that same line both times.
- A line that's sung twice is set afresh each time, and counts toward the score each time.

**Adopting and correcting**
- A text may have several tunes in the book, as with a hymnal's "second tune".
- A selection is by id. If any editor corrects or replaces the text or the tune, any request but a
  plain ADOPT uses the new one, and checks the fit again.
- A plain ADOPT compares the whole text and tune as they were read, titles included. So typing one
  again with other spacing is no change. If one is gone and the other changed, it's `ERR missing`.
- If a correction would spoil several pairings, its refusal names the first by id. More awkward
  stresses, drops or splits don't stop one.

**The indexes**
- A pairing is indexed under its tune's meter, and meters are in numerical order.
- Names are alphabetical, ignoring case, accents and punctuation, and those that compare equal go by
  id. They're compared word by word, with Ø as O and Æ as AE, and by no one language's rules. Only a
  space ends a word here, and a dash doesn't.
- Numbers come before letters. A run of any script's decimal digits goes by its value once punctuation
  is left out, so "10,000" is ten thousand and "1.5" is fifteen.
- In the scripts of India and South-East Asia, which here include Sinhala and Tibetan, every sign
  counts as a letter, in the order of its code. That covers vowel signs, the virama, an anusvara, a
  nukta and tone marks. A vowel sign that's typed in the parts that Unicode gives for it goes where the
  one character does. All other signs are ignored, such as Vedic accents and Hebrew and Arabic points.
