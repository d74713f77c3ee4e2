# Reviews

## 2027-01-07, at 000d5aa
One bug was found. All of this was tried on the built server, over real sockets.

- **Text:** odd spaces, dashes, scripts and line endings, huge numbers, each way of losing an `END`,
  and 46 names in an index.
- **Ranking:** 400 drawn texts, each sent as a correction, against 60 drawn tunes with steps and
  numbered phrases. Every MATCH agreed with a brute-force model.
- **Editors:** an HTTP request, repeated requests, 300 editors at once, and a correction during
  another editor's audition.
- **Saved data:** 12 kills and stops during corrections, which lost nothing that was confirmed. A book
  saved before tunes had steps opens as it was. A second server on one folder won't start, nor will
  one whose log is empty, missing or has a changed byte. A log that's cut short opens with the changes
  before the cut, and the server logs that it was torn.
- **Size:** 5,000 of the largest texts in 10,000 pairings (3.8 GB, 8 s to restart), the slowest MATCH
  (39 s here), and 3,000 corrections in a nearly full 128 MB and 1 GB.

### Bug: a forgotten END merges two texts if the first file has no last line ending
**Input.** Send two files, one after the other. The first has `TEXT a First` and `a-*men`, with no
`END` and no line ending after its last word. The second is a whole text. So the server gets:

    TEXT a First
    a-*menTEXT b Second
    *shel-ter
    END

**Right answer.** `ERR notation`, with nothing saved. Rule 9 in NOTES.md is "A forgotten END never
merges one text into another". The server refuses the same two files if the first lacks just its
`END`, or just its last line ending.

**What it did.** It replied `OK text a: 1 verse`, and there's no text `b`. An audition of `a` sings
`a-  menTEXT  b  Second`, and then `shel-  ter`.

The samples do it too. Send `our-help` up to `*sure.`, and then all of `all-hail`. The one reply is
`OK text our-help: 3 verses`. MATCH then offers 0 of 7 tunes, and `all-hail` is missing. With `CORRECT`
before both headings, and `our-help` in no pairing, the reply is `OK corrected text our-help: 3 verses`.
The merged text replaces the good one, also after a restart, and `all-hail` isn't corrected.

### For the owner to decide
Each of these was seen. README.md or NOTES.md gives the rule behind all but the last two.

1. **A line that's just "end" cuts a correction short, and the old version is gone.** Send
   `CORRECT TEXT guide-me Guide`, `*World with-*out`, `end`, a blank line, `A-*men` and `END`. The reply
   is `OK corrected text guide-me: 1 verse`, and then `ERR unknown`. Only a pairing that would no longer
   fit stops it.
2. **After a forgotten END, other commands are saved as verse.** `TEXT c First`, `a-*men`,
   `CORRECT our-help Amen`, `*shel-ter` and `END` get `OK text c: 1 verse`. So do `SELECT d` and `MATCH`
   in place of that `CORRECT` and its line. The first case merges two texts, despite rule 9.
3. **Some pasted characters change a line's count without warning,** and so hide the right tunes.
   `*God…our` and `*God,our` are one syllable, as are two with a figure dash (U+2012), a minus sign
   (U+2212) or a zero-width space (U+200B) between them. A word processor's manual line break (U+000B
   or U+2028) counts as a space, so two lines become one.
4. **Chapter and verse are indexed as one number.** The order is `Psalm 23`, `Psalm 24`, `Psalm 100`,
   `Psalm 23:1`.
5. **When memory is full, even a correction that shrinks a text gets `ERR full`.** Removing a few texts
   lets corrections through again.
6. **With little memory, one slow MATCH holds up the other editors.** With `STET_MEMORY=128M`, run the
   slowest MATCH (the text and tunes of test/largest_corrections.py). Another editor's TEXTS, MATCH or
   INDEX waits 30 s and gets `ERR full the server is busy`, and the connection is closed. A correction
   waits as long, and is refused. README.md says that other editors are still served, and names only
   `ERR unknown` and `ERR long` as closing a connection. It isn't counted as a bug, since it's how the
   listener holds off callers, and it takes a book that no committee would have. With the machine's
   whole memory, the others were answered at once.
7. **A last `END` with no line ending gets no reply,** if the sender then closes its side. The upload
   isn't finished, so it's dropped.

## 2027-01-07, at f39aae7
A second review of the same code, which looked where the first didn't. Two bugs were found, both in
the order of the indexes. The first review's bug is still open. All of this was tried on the built
server, over real sockets.

- **Text:** each of Unicode 14's 144,000 visible and format characters in a title and in a syllable,
  all 66 sets of digits, 79 more names in an index, and odd repeats, counts and line lengths.
  Nothing panicked, and only the marks of text direction were refused.
- **Editors:** a whole book sent before any reply is read (25,000 requests, 3.5 s), senders that close
  early, a failed SELECT in a batch, and eight of the slowest MATCHes abandoned at once. Those didn't
  delay an ordinary MATCH, and a stop during another took 3.5 s.
- **Saved data:** writes that fail and then work again, a folder reached through a link, and one
  that's removed, moved or overwritten while in use. Failed writes got `ERR down`, and lost nothing
  that was confirmed.
- **Size:** 5,000 ordinary texts in 10,000 pairings fit in 128 MB. With that memory filled by the
  longest names and then 10,000 pairings, each list and index took about a second at most, also after
  a restart. A search found no phrase with steps that has more cases to work out than the tests' slowest.

### Bug: names in Hindi or Tamil are indexed without their vowel signs
**Input.** Supply `TUNE t T` with the phrase `/`. Supply four texts with the one line `la`, titled
`जय`, `जाग`, `जीवन` and `जो` (jay, jāg, jīvan, jo), and adopt `t` for each. Ask for either index.

**Right answer.** `जय`, `जाग`, `जीवन`, `जो`. NOTES.md says "Names are alphabetical, ignoring case,
accents and punctuation". A vowel sign is none of those: it's how these scripts write a vowel after a
consonant. The order needs no one language's rules, since it's also that of the characters' codes.

**What it did.** It listed `जो`, `जाग`, `जय`, `जीवन`, which is the order of j, jg, jy and jvn. In Tamil,
`கடல்`, `காலை`, `கிருபை`, `கோ` came out as `கோ`, `கடல்`, `கிருபை`, `காலை`. Both indexes do it, for
tunes' names as well as titles. Nearly every name in such a book has a vowel sign.

### Bug: most scripts' digits aren't indexed as numbers
**Input.** In the same way, adopt texts titled `Psalm ௯`, `Psalm ௨௩`, `Psalm 24`, `Psalm ௧௦௦` and
`Psalm of praise`. The Tamil numbers are 9, 23 and 100.

**Right answer.** That order. NOTES.md says that a run of digits goes by its value, that "Another
script's digits count as 0 to 9", and that numbers come before letters. The same titles with
Devanagari digits do come out in that order.

**What it did.** It listed `Psalm 24`, `Psalm of praise`, `Psalm ௧௦௦`, `Psalm ௨௩`, `Psalm ௯`, so 100 is
before 23 and 9, and all three are after the letters. Both indexes do it, for tunes' names as well.
Only 8 of the 66 sets of digits work: 0 to 9, the two Arabic sets, Devanagari, Bengali, Thai, Myanmar
and full-width. Those that don't include Telugu, Kannada, Malayalam, Gujarati, Gurmukhi, Khmer and Lao.

### For the owner to decide
Each of these was seen. They're numbered on from the first review's.

8. **After a mistyped SELECT, `ADOPT tune` takes the text that was selected before.** Send
   `SELECT our-help`, `SELECT all-hial` and `ADOPT st-anne` in one batch. The second gets `ERR missing`,
   and the third `OK our-help is sung to st-anne`. So the book gains a pairing that nobody meant.
9. **In a title, a dash with no space joins two words,** though in a verse it separates them. The index
   has `Jesus, thou joy`, `Jesus wept`, and then `Jesus—the name high over all`. With a space after the
   dash, that title comes before `Jesus wept`. `Hark—the herald` is after `Harken`.
10. **A sender that doesn't read its replies gets only part of its file in.**
    `cat samples.txt > /dev/tcp/127.0.0.1/7000` saved 2 of the 7 tunes and no texts, three times out
    of three. Nothing had been confirmed to it, and README.md's way of sending works.
11. **A manual line break after a title takes the first line of verse into the title.** With U+2028
    between `TEXT c Amen` and `a-*men`, and then the lines `*shel-ter` and `END`, the reply is OK and
    the title is `Amen a-*men`. It's the same rule as in item 3.
12. **Restoring a backup while the server runs loses confirmed changes.** If the folder is moved aside
    and a copy put in its place, the next change gets OK but is only in the old folder, and later ones
    get `ERR down`. If older files are copied over the live ones, changes still get OK, and then the
    server won't start again, as "the journal is damaged". README.md says nothing of backups, or of
    stopping the server first.
13. **With little memory, a sender that closes its side is refused if it has to wait at all.** With
    `STET_MEMORY=128M` and an ordinary book, two editors each send SELECT, MATCH and INDEX at once, and
    close their side as `nc -N` does. One gets `ERR full the server is busy`, though the wait would
    have been a fraction of a second. Like item 6, it's how the listener holds off callers. Eight such
    editors were all served with 256 MB.
