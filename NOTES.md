# Notes

## Open questions
None.

## Rules that must always hold
1. I'm offered a tune only if every verse of my text fits it, and I'm offered every tune that does.
2. Syllables are sung in the line's order, each under a beat of its own, and go back only where the
   tune says, by just as far. No beat is left without one.
3. No syllable is dropped unless I marked it optional.
4. Tunes are ranked by their splits and then their awkward stresses, across all verses, and an
   audition flags just those.
5. Every pairing in the book can be sung, and is in both indexes, which list nothing else.
6. What the server has confirmed isn't lost, even if the power fails.
7. Two words with an em dash, an en dash or a horizontal bar between them never share a beat, unless
   their text was already saved that way.
8. A text gets the same tunes and auditions whether or not I type a space after a dash that ends a
   word. Of two dashes with only punctuation between, as in `God—”—my`, just the first ends a word.
9. A text that runs into a `TEXT` or `CORRECT TEXT` heading after its last whole word is refused,
   with or without a line ending between them.
10. A plain ADOPT puts in the book only the text and the tune that my last audition showed me, as
    they were then.
11. A text gets the same tunes and auditions whichever of the three visible hyphens I use, and with
    or without soft hyphens.
12. Every split in every verse is counted in MATCH and flagged in the audition, and nothing else is.
13. No tune that splits a word of my text is ranked above one that doesn't.
14. A correction changes only the text or tune that I name, and neither adds nor loses a pairing.
15. A correction that's refused leaves the book just as it was.
16. After a SELECT that's refused, I can't adopt anything until one succeeds.
17. A number has the same place in an index whichever script's digits I write it in.

## Other rules
- The tune marks the repeats, even of part of a line, and a marked repeat is always taken.
- A step's number may have leading zeros, as a line's may. An audition prints it without them.
- Between repeat signs, a numbered phrase such as `1=./` sings that same line both times.
- A text may have several tunes in the book, as with a hymnal's "second tune".
- Tunes with the same splits and awkward count are ranked by fewer dropped syllables, then by id.
- An optional syllable is sung whenever the phrase has a beat for it. Between equally good choices,
  later syllables are dropped. The last syllable that only one of them drops decides.
- A line that's sung twice is set afresh each time, and counts toward the score each time.
- A tune that fails any verse can't be auditioned or adopted.
- An audition is ended by any SELECT, or by an AUDITION that's refused for any reason. Any other
  refusal leaves it as it was.
- A text's verses needn't have the same shape, though then no tune may fit. A refrain is written
  out in each verse.
- A pairing is indexed under its tune's meter, which has each line's length when it's first sung.
  Meters are in numerical order. Names are alphabetical, ignoring case, accents and punctuation.
  They're compared word by word, with Ø as O and Æ as AE, and by no one language's rules. In a
  name, only a space ends a word, and a dash doesn't.
- In the scripts of India and South-East Asia, which here include Sinhala and Tibetan, vowel signs and
  the virama count as letters, in the order of their codes. A vowel sign that's typed in the parts that
  Unicode gives for it goes where the one character does.
- Any other sign of one of those scripts, such as an anusvara, a nukta or a tone mark, counts as a
  letter too. All other signs are ignored, such as Vedic accents and Hebrew and Arabic points.
- In a name, a run of digits goes by its value once punctuation is left out, so "10,000" is ten
  thousand and "1.5" is fifteen. Every script's decimal digits count as 0 to 9. Numbers come
  before letters, and names that compare equal go by id.
- Commands, ids and END may be in either case. An id is 1 to 40 of a-z, 0-9 and -, and a title has
  up to 200 bytes.
- A forgotten END is reported before any other fault in a text's verses. The one refusal covers all
  that was sent up to the next END, so both texts have to be sent again. Byte-order marks are
  ignored in looking for the second TEXT.
- Any Unicode space, such as a tab or a no-break space, counts as a space everywhere.
- In a text, `*`, `~`, `-` and parentheses are always marks. Every syllable needs a letter, so verse
  numbers and punctuation that stands alone are refused.
- A dash is between two words if there's a letter on each side of it before any space. So the dashes
  in `God —my` and `God—” my` are punctuation, and stay where they're typed. No other punctuation
  ends a word, so `am/with` is one syllable.
- In a text, a line with only soft hyphens is blank, and they don't hide END or TEXT. A refusal
  quotes a word with plain hyphens and no soft ones.
- The limits on a line's and an upload's bytes count all that's sent, even what's then ignored.
- A saved text stays as it was read, and so do its pairings, even if it would now be refused. To have
  it read afresh, CORRECT it.
- If a correction would spoil several pairings, its refusal names the first by id. More awkward
  stresses, drops or splits don't stop one.
- A selection is by id. If any editor corrects or replaces the text or the tune, any request but a
  plain ADOPT uses the new one, and checks the fit again.
- A plain ADOPT compares the whole text and tune as they were read, titles included. So typing one
  again with other spacing is no change. If one is gone and the other changed, it's `ERR missing`.
- An upload that's refused for lack of memory leaves the connection open. That can happen a little
  before the book is full, while many other uploads are waiting their turn. A correction is
  refused then too, since it may be larger than what it replaces.
- Each reply is sent as soon as it's ready, even if more requests have arrived.
- A request is carried out only once its last line ending has arrived. A sender that hangs up without
  reading its replies may get only some of its requests carried out.
- When memory is short, lists, indexes, MATCHes and uploads take turns. A reader that waits 30 s, or
  that has closed its side and has to wait at all, gets `ERR full`, and its connection is closed.
- The server has to be stopped before its folder is moved, or a backup is copied over it.
- A connection is closed after two idle hours, or if a request takes half an hour to arrive.
