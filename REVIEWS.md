# Reviews

## 2027-01-07, at 000d5aa
One bug was found. All of this was tried on the built server, over real sockets.

- **Text:** odd spaces, dashes, scripts and line endings, huge numbers, each way of losing an `END`,
  and 46 names in an index.
- **Ranking:** 400 drawn texts, each sent as a correction, against 60 drawn tunes with steps and
  numbered phrases. Every MATCH agreed with a brute-force model.
- **Editors:** an HTTP request, repeated requests, 300 editors at once, and a correction during
  another editor's audition.
- **Saved data:** 12 kills and stops during corrections, which lost nothing that was confirmed. A book
  saved before tunes had steps opens as it was. A second server on one folder won't start, nor will
  one whose log is empty, missing or has a changed byte. A log that's cut short opens with the changes
  before the cut, and the server logs that it was torn.
- **Size:** 5,000 of the largest texts in 10,000 pairings (3.8 GB, 8 s to restart), the slowest MATCH
  (39 s here), and 3,000 corrections in a nearly full 128 MB and 1 GB.

### Bug: a forgotten END merges two texts if the first file has no last line ending
**Input.** Send two files, one after the other. The first has `TEXT a First` and `a-*men`, with no
`END` and no line ending after its last word. The second is a whole text. So the server gets:

    TEXT a First
    a-*menTEXT b Second
    *shel-ter
    END

**Right answer.** `ERR notation`, with nothing saved. Rule 9 in NOTES.md is "A forgotten END never
merges one text into another". The server refuses the same two files if the first lacks just its
`END`, or just its last line ending.

**What it did.** It replied `OK text a: 1 verse`, and there's no text `b`. An audition of `a` sings
`a-  menTEXT  b  Second`, and then `shel-  ter`.

The samples do it too. Send `our-help` up to `*sure.`, and then all of `all-hail`. The one reply is
`OK text our-help: 3 verses`. MATCH then offers 0 of 7 tunes, and `all-hail` is missing. With `CORRECT`
before both headings, and `our-help` in no pairing, the reply is `OK corrected text our-help: 3 verses`.
The merged text replaces the good one, also after a restart, and `all-hail` isn't corrected.

### For the owner to decide
Each of these was seen. README.md or NOTES.md gives the rule behind all but the last two.

1. **A line that's just "end" cuts a correction short, and the old version is gone.** Send
   `CORRECT TEXT guide-me Guide`, `*World with-*out`, `end`, a blank line, `A-*men` and `END`. The reply
   is `OK corrected text guide-me: 1 verse`, and then `ERR unknown`. Only a pairing that would no longer
   fit stops it.
2. **After a forgotten END, other commands are saved as verse.** `TEXT c First`, `a-*men`,
   `CORRECT our-help Amen`, `*shel-ter` and `END` get `OK text c: 1 verse`. So do `SELECT d` and `MATCH`
   in place of that `CORRECT` and its line. The first case merges two texts, despite rule 9.
3. **Some pasted characters change a line's count without warning,** and so hide the right tunes.
   `*God…our` and `*God,our` are one syllable, as are two with a figure dash (U+2012), a minus sign
   (U+2212) or a zero-width space (U+200B) between them. A word processor's manual line break (U+000B
   or U+2028) counts as a space, so two lines become one.
4. **Chapter and verse are indexed as one number.** The order is `Psalm 23`, `Psalm 24`, `Psalm 100`,
   `Psalm 23:1`.
5. **When memory is full, even a correction that shrinks a text gets `ERR full`.** Removing a few texts
   lets corrections through again.
6. **With little memory, one slow MATCH holds up the other editors.** With `STET_MEMORY=128M`, run the
   slowest MATCH (the text and tunes of test/largest_corrections.py). Another editor's TEXTS, MATCH or
   INDEX waits 30 s and gets `ERR full the server is busy`, and the connection is closed. A correction
   waits as long, and is refused. README.md says that other editors are still served, and names only
   `ERR unknown` and `ERR long` as closing a connection. It isn't counted as a bug, since it's how the
   listener holds off callers, and it takes a book that no committee would have. With the machine's
   whole memory, the others were answered at once.
7. **A last `END` with no line ending gets no reply,** if the sender then closes its side. The upload
   isn't finished, so it's dropped.
