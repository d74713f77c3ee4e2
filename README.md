# Hymn and Tune Matcher

A TCP server for a hymnal committee. Select a text, see which tunes fit its syllables and stresses,
audition one verse by verse, and adopt the pairing into the book's indexes by tune and by meter.

    stet build
    tmp/main --listen 127.0.0.1:7000 --data data

There's no sign-in, so anyone who can reach that address can change the book. Connect with `nc` or
`telnet`, or try this in bash, which supplies the texts and tunes in samples.txt first:

    exec 3<> /dev/tcp/127.0.0.1/7000
    cat samples.txt >&3
    printf '%s\n' 'SELECT our-help' MATCH 'AUDITION st-anne' NEXT ADOPT 'INDEX METER' QUIT >&3
    cat <&3

Among the replies are these. Beats are `/` (strong) and `.` (weak), and `!` flags an awkward accent.

    OK 4 of 7 tunes for O God, our help in ages past
      coronation  Coronation  8.6.8.6 (CM) with repeat  2 awkward, 0 dropped
      st-anne     St Anne     8.6.8.6 (CM)              2 awkward, 0 dropped
      richmond    Richmond    8.6.8.6 (CM)              6 awkward, 0 dropped
      miles-lane  Miles Lane  8.6.8.6 (CM) with repeat  2 awkward, 0 dropped, 6 split

    OK verse 2 of 2 to St Anne (in all verses: 2 awkward, 0 dropped)
      line 1
        .    /    .    /      .   /   .    /
        Un-  der  the  shad-  ow  of  thy  throne
        !    !

## Commands
| Command | What it does |
|-|-|
| `TEXT id title` | Supplies a text. Its verses follow, with blank lines between them, and then `END` |
| `TUNE id name` | Supplies a tune. Its phrases follow, and then `END` |
| `CORRECT TEXT id title`, `CORRECT TUNE id name` | Replaces one, and keeps its pairings. The whole new version follows, and then `END` |
| `TEXTS`, `TUNES` | Lists what has been supplied |
| `SELECT text` | Chooses the text that this connection works on |
| `MATCH [count]` | Ranks the tunes that fit every verse of it, or just the best few |
| `AUDITION tune [verse]` | Prints a verse beneath the tune's beats, or says which line doesn't fit |
| `NEXT` | Goes on to the next verse |
| `ADOPT [tune]` | Puts the text in the book with this tune, or with the one being auditioned |
| `INDEX TUNE`, `INDEX METER` | Prints an index of the book |
| `WITHDRAW text tune` | Takes a pairing out of the book |
| `REMOVE TEXT id`, `REMOVE TUNE id` | Removes one that's in no pairing |
| `HELP`, `QUIT` | Lists the commands, or closes the connection |

A `SELECT` that's refused for any reason leaves no text selected and ends any audition, as on a new
connection.

A plain `ADOPT` takes only what you last saw. It gets `ERR order` if your last `AUDITION` was refused,
or if the text or the tune has changed since your last `AUDITION` or `NEXT` printed it.

A correction has to fit every pairing that it's in. Otherwise it gets `ERR misfit`, which names one
that it doesn't, and nothing changes. `WITHDRAW` that pairing if you mean to give it up.

Requests are lines of UTF-8. A reply is `OK summary` or `ERR code message` (src/replies.stet lists the
codes), then any indented lines, and then an empty line. The server closes the connection after
`ERR unknown` and `ERR long`. It ignores a byte-order mark (U+FEFF) at the start of any line where a
command is expected.

## Notation
In a text, a hyphen (`-`) separates the syllables of a word. Words are separated by spaces, or by an
em dash (`—`), an en dash (`–`) or a horizontal bar (`―`). A dash between two words reads as if a
space followed it, or the last of several in a row, so it's printed with the syllable before it. A
dash with a word on only one side is punctuation, and one that stands alone between spaces is refused.

A text is refused if a syllable has any of `,` `;` `:` `.` `!` `?` `…`, a figure dash (U+2012), a minus
sign (U+2212) or a zero-width space (U+200B) anywhere between two of its letters, as in `*God,our`.

In verses, a typeset hyphen (U+2010) or a no-break hyphen (U+2011) reads as `-`, and a soft hyphen
(U+00AD) as if it weren't there. A title keeps them as they're typed.

| In a text | Means |
|-|-|
| `a-*men` | Two syllables of one word. `*` marks a stress, and an unmarked syllable is unstressed |
| `~in` | A syllable that suits any beat |
| `*pow-(er)` | An optional syllable. It can have a mark too, as in `(*O)` |
| `*God—*Lord` | Two words, just like `*God— *Lord`. Each may have any marks |

| In a tune | Means |
|-|-|
| `./././` | A phrase for the next line of the verse. Each beat takes one syllable |
| `./.<2/././` | A phrase with a step: the words go back 2 syllables, and carry on from there |
| `4=./././` | A phrase that sings line 4 again |
| `\|: /./. /./ :\|` | Phrases that are played twice, for new lines |

A step needs a beat directly before and after it, and can't go back past the line's start. A phrase
has to end on the furthest syllable that it reaches. Its length, which decides the fit and the meter,
is its beats less its steps' numbers. A tune with any step is "with repeat".

A step splits a word if it leaves off, or takes up again, between two kept syllables of that word.
The tune still fits, but it's ranked below any that splits fewer, and an audition flags the step:

      line 4
        .    /    .   <2  /    .   <2  /    .   <2  /    .   /     .    /
        And  our  e-      our  e-      our  e-      our  e-  ter-  nal  home.
                      x            x            x

A stressed syllable on a weak beat is awkward, and so is an unstressed one on a strong beat, each time
that it's sung. The optional syllables to drop are chosen once for a whole phrase. The server takes
the choice with the fewest splits, and then the least awkward.

## Limits
The book holds 5,000 texts, 5,000 tunes and 10,000 pairings. A text has up to 40 verses, a verse 24
lines and a line 24 syllables. A tune has up to 24 phrases, counting repeats, of 24 beats. A request's
lines may have 1,024 bytes each, and an upload 32,768. With all of that at its worst, MATCH takes
about 5 s, or 30 to 60 s if every phrase has steps, while other editors are still served. The texts
then take 4 GB of memory. A correction that has 5,000 pairings to check keeps other editors waiting
for about half a second.

A line that's just "End", in any case, ends the upload, and the lines after it are taken for commands.
To sing it, give it a mark or punctuation, as in `*End`.

In a verse, a word that ends in the letters `text`, in any case, is taken for the next heading after a
forgotten `END`, unless `*`, `~` or a hyphen comes directly before those letters. The upload gets
`ERR notation`, which names that line, and none of it is saved. So to sing the word "text", write
`*text`, `~text` or `*con-text`, or put punctuation after it, as in `Text,`.

The server guesses no further, so after a forgotten `END`, these still get through:
- A `CORRECT` that leaves out `TEXT`, or any other command that reads as verse, such as `MATCH`.
- A heading that runs on from a word that's cut off after `*`, `~` or a hyphen, as in `a-*TEXT b Second`.
- A heading that runs on from another heading, as in `TEXT a FirstTEXT b Second`. It's read as a title.

The server needs at least 128 MB, and uses up to the machine's memory, or `STET_MEMORY` if that's set
(as in `STET_MEMORY=2G`). It keeps enough free to read the book, so where memory is short, an upload
gets `ERR full` before the counts above are reached, even if it's a correction.

## What's proved
These hold for every text and tune. They take the libraries and the store at their word, and say
nothing of a request that runs out of memory or time. That each command is carried out as it was
typed, on the text, tune and verse that you chose, is only tested.

**Reading a text** (src/notation.stet), from the lines of its upload on:
- It's accepted exactly when it follows the notation and the limits on verses, lines and syllables.
  Each verse, line and syllable is kept in order, with its stress, whether it's optional and whether
  it ends a word. Nothing is left out of the spelling but spaces, hyphens and marks.
- A line is read or refused in the same way with any of the three visible hyphens, and with or
  without soft ones. That a soft hyphen doesn't hide the upload's `END` is only tested.
- It's refused if a word ends in `text`, in any case, with no `*`, `~` or hyphen directly before that.
  So it's refused if it has a `TEXT` or `CORRECT TEXT` heading, on a line of its own or run on from
  whole words. That these are all the ways to begin a text's heading is only tested.
- No syllable has a dash between two letters, or a comma or any of the other nine characters that are
  refused there. A text that was saved before these rules may.
- A space after the dashes that end a word makes no difference. In `God—”—my`, only the first dash
  ends a word.

**Reading a tune** (src/tunes.stet), once a library has split it at its spaces:
- It's accepted exactly when it follows the notation and its limits. Phrases are played in the order
  written, those between repeat signs twice, and each has its written beats and sings the right line.
- A phrase's words start at the first syllable, and go on by one at each beat. They go back only at a
  written step, by just its number, and skip none. Its length is its beats less those numbers.
- Its meter has each line's length when it's first sung, and says whether any line is sung again or
  any phrase has a step.

**The ranking** (src/matching.stet, underlay.stet and stepping.stet). That MATCH then prints it in
this order, with these counts, is only tested.
- It includes a tune of the book exactly when every verse fits it: the verse has the tune's number
  of lines, and each line can be brought to its phrase's length by dropping optional syllables.
- Each beat gets one syllable, in the line's order but for the steps. Only optional syllables are
  dropped, and no line goes unsung.
- A tune's split, awkward and dropped counts are the totals over all its phrases in all verses. A
  phrase has no split exactly when no word is broken off, or taken up partway through.
- The syllables to drop are chosen for the fewest splits, and then the fewest awkward stresses. In a
  tie, later syllables are dropped: the last syllable on which two choices differ is left out.
- Tunes are in order of their splits, then their awkward counts, their dropped counts and their ids.
  So none that splits a word is above one that doesn't.

**An audition** (src/audition.stet), apart from its first line and the lining up of its columns:
- A verse is printed exactly when the text has it and every verse fits the tune.
- Every phrase is printed in the order that it's sung. Its heading gives the line, says if it's
  sung again, and names just the syllables that are dropped.
- Each beat has a column with the syllable that's sung to it, with a hyphen exactly when the line's
  next kept syllable is of the same word, and a `!` exactly when it's awkward.
- Each step has a column between its two beats, with its mark, no syllable, and an `x` exactly when
  it splits a word. There are no other columns.

**The selection** (src/session.stet):
- A SELECT begins by forgetting the text and the audition, and only one that succeeds chooses a text.
  With no text selected, any ADOPT is refused and saves nothing.
- That the forgetting comes before anything can refuse the SELECT is only tested.

**A plain ADOPT** (src/session.stet), which compares fingerprints made by SHA-256:
- An audition keeps a fingerprint of its text and one of its tune. A plain ADOPT gets `OK` only if
  both are still in the book with those fingerprints.
- The rest of "takes only what you last saw" is only tested: that the fingerprint is of the tune that
  was printed, that any difference changes a fingerprint, and that a refused AUDITION ends the one
  under way.

**The book** (src/book.stet and src/indexes.stet):
- Every pairing can be sung: that's true of a new book, and no command can make it false. So an
  adopted text or tune isn't removed, or changed to one that doesn't fit. That's also checked on
  every change, before it's saved.
- While there's room, the book takes any text or tune with a new id, and any new pairing that fits.
  It removes a text or a tune exactly when it has it and it's in no pairing. Adding or removing a
  text, a tune or a pairing leaves all the others alone.
- The book takes a correction exactly when it has that id and the new version fits each of its
  pairings, however many texts and tunes it has. The id then has the new version, and every other
  text and tune, and every pairing, is as it was. A correction that the book refuses changes nothing.
- Each index prints every pairing once, and no other, with the text's title beneath its tune's name
  and meter, and the reply has all of those lines.
- A command that changes the book gets `OK` only after the store has said that it saved a change.

## What's only tested
- Reading requests, and passing them to the code above: commands, ids and titles, and which text,
  tune and verse an editor has chosen. Drawn sessions of two editors are compared with a plain model.
- That a `CORRECT` that's refused for its form, its notation or lack of memory changes nothing.
- Lining up an audition's columns, which a library does. Drawn verses are read back from the page,
  with steps and both kinds of repeat, and with wide and combining characters.
- Printing a ranking, the lists of texts and tunes, a meter's label, each reply's first line and the
  reasons for refusals.
- The order of the indexes, on drawn names with any case, accents, punctuation and numbers, on every
  script's digits, and on every sign in the scripts of India and South-East Asia.
- That the limits are the numbers given above. The claims take them from the code.
- That unfinished uploads, many that end at once, open auditions or a book that fills the memory
  don't shut editors out (test/short_of_memory.py).
- Editors who act at once, the connection's limits, and a full book (test/largest.py,
  test/largest_corrections.py and slow/largest_with_steps.py, which is run by hand).
- That a book still opens if it has a text that would be refused today (test/old_book.py).
- That a confirmed change survives a crash, a power failure or a bad disk, for each kind of change.
