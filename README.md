# Hymn and Tune Matcher

This is a TCP server for a hymnal committee. You supply hymn texts that are marked with their
syllables and stresses, and tunes that are written as beats. The server ranks the tunes that fit a
text, prints each verse beneath a tune's beats, and keeps the pairings that you adopt in indexes by
tune and by meter. Several editors can work on the same book at once.

## A first pairing
Build the server and start it. It saves the book in the folder `data`. There's no sign-in, so anyone
who can reach its address can change the book.

    stet build
    tmp/main --listen 127.0.0.1:7000 --data data

You can connect with `nc` or `telnet` and type. Or paste this into bash, in a second terminal:

```bash
exec 3<> /dev/tcp/127.0.0.1/7000
cat >&3 <<'EOF'
TEXT now-the-day Now the day is over
*Now the *day is *o-ver,
*Night is *draw-ing *nigh,
*Shad-ows ~of the *eve-ning
*Steal a-*cross the *sky.

*Je-sus, *give the *wea-ry
*Calm and *sweet re-*pose;
With thy *ten-(der)-est *bless-ing
*May mine *eye-lids *close.
END
TUNE eudoxia Eudoxia
/././.  /././
/././.  /././
END
SELECT now-the-day
MATCH
AUDITION eudoxia 2
ADOPT
INDEX METER
QUIT
EOF
cat <&3
```

In the text, hyphens separate syllables, `*` marks a stress, `~` marks a syllable that suits any beat,
and one in parentheses may be dropped. The tune has a phrase for each line, of strong (`/`) and weak
(`.`) beats. These are the replies, in which `!` flags an awkward accent:

```
OK text now-the-day: 2 verses

OK tune eudoxia: 6.5.6.5

OK Now the day is over: 2 verses

OK 1 of 1 tune for Now the day is over
  eudoxia  Eudoxia  6.5.6.5  1 awkward, 1 dropped

OK verse 2 of 2 to Eudoxia (in all verses: 1 awkward, 1 dropped)
  line 1
    /    .     /     .    /     .
    Je-  sus,  give  the  wea-  ry
  line 2
    /     .    /      .    /
    Calm  and  sweet  re-  pose;
  line 3, dropping (der)
    /     .    /     .    /       .
    With  thy  ten-  est  bless-  ing
    !
  line 4
    /    .     /     .     /
    May  mine  eye-  lids  close.

OK now-the-day is sung to eudoxia

OK 1 pairing
  6.5.6.5
    Eudoxia [eudoxia]
      Now the day is over [now-the-day]

OK goodbye
```

samples.txt has three more texts and seven more tunes. This supplies them, and ranks the tunes for one
of the texts:

```bash
exec 3<> /dev/tcp/127.0.0.1/7000
cat samples.txt >&3
printf '%s\n' 'SELECT our-help' MATCH QUIT >&3
cat <&3
```

The ranking is near the end of the replies:

```
OK 4 of 8 tunes for O God, our help in ages past
  coronation  Coronation  8.6.8.6 (CM) with repeat  2 awkward, 0 dropped
  st-anne     St Anne     8.6.8.6 (CM)              2 awkward, 0 dropped
  richmond    Richmond    8.6.8.6 (CM)              6 awkward, 0 dropped
  miles-lane  Miles Lane  8.6.8.6 (CM) with repeat  2 awkward, 0 dropped, 6 split
```

## Commands
| Command | What it does |
|-|-|
| `TEXT id title` | Supplies a text. Its verses follow, with blank lines between them, and then `END` |
| `TUNE id name` | Supplies a tune. Its phrases follow, and then `END` |
| `CORRECT TEXT id title`, `CORRECT TUNE id name` | Replaces one, and keeps its pairings. The whole new version follows, and then `END` |
| `TEXTS`, `TUNES` | Lists what has been supplied |
| `SELECT text` | Chooses the text that this connection works on |
| `MATCH [count]` | Ranks the tunes that fit every verse of it, or just the best few |
| `AUDITION tune [verse]` | Prints a verse beneath the tune's beats, or says which line doesn't fit |
| `NEXT` | Goes on to the next verse |
| `ADOPT [tune]` | Puts the text in the book with this tune, or with the one being auditioned |
| `INDEX TUNE`, `INDEX METER` | Prints an index of the book |
| `WITHDRAW text tune` | Takes a pairing out of the book |
| `REMOVE TEXT id`, `REMOVE TUNE id` | Removes one that's in no pairing |
| `HELP`, `QUIT` | Lists the commands, or closes the connection |

Requests are lines of UTF-8, and commands, ids and `END` may be in either case. A byte-order mark
(U+FEFF) is ignored at the start of any line where a command is expected. A reply is `OK summary` or
`ERR code message` (src/replies.stet lists the codes), then any indented lines, and then an empty line.

Any `SELECT` ends the audition, and one that's refused leaves no text selected. A refused `AUDITION`
ends the audition too, but no other refusal does. A plain `ADOPT` takes only what you last saw, so it
gets `ERR order` if there's no audition, or if the text or the tune has changed since your last
`AUDITION` or `NEXT` printed it.

A correction has to fit every pairing that it's in. Otherwise it gets `ERR misfit`, which names one
that it doesn't, and nothing changes. `WITHDRAW` that pairing if you mean to give it up.

## Writing a text
| In a text | Means |
|-|-|
| `a-*men` | Two syllables of one word. `*` marks a stress, and an unmarked syllable is unstressed |
| `~in` | A syllable that suits any beat |
| `*pow-(er)` | An optional syllable. It can have a mark too, as in `(*O)` |
| `*God—*Lord` | Two words, just like `*God— *Lord`. Each may have any marks |

Words are separated by spaces, or by an em dash (`—`), an en dash (`–`) or a horizontal bar (`―`). A
dash between two words reads as if a space followed it, or the last of several in a row, so it's
printed with the syllable before it. A dash with a word on only one side is punctuation, and one that
stands alone between spaces is refused.

A text is refused if a syllable has any of `,` `;` `:` `.` `!` `?` `…`, a figure dash (U+2012), a minus
sign (U+2212) or a zero-width space (U+200B) anywhere between two of its letters, as in `*God,our`.

In verses, a typeset hyphen (U+2010) or a no-break hyphen (U+2011) reads as `-`, and a soft hyphen
(U+00AD) as if it weren't there. A title keeps them as they're typed.

### END, and what happens if you forget it
A line that's just "End", in any case, ends the upload, and the lines after it are taken for commands.
To sing it, give it a mark or punctuation, as in `*End`.

If you forget `END`, the next text's heading arrives as verse. So a word that ends in the letters
`text`, in any case, is taken for that heading, unless `*`, `~` or a hyphen comes directly before
those letters. The upload gets `ERR notation`, which names that line, and none of it is saved. To sing
the word "text", write `*text`, `~text` or `*con-text`, or put punctuation after it, as in `Text,`.

The server guesses no further, so after a forgotten `END`, these still get through:
- A `CORRECT` that leaves out `TEXT`, or any other command that reads as verse, such as `MATCH`.
- A heading that runs on from a word that's cut off after `*`, `~` or a hyphen, as in `a-*TEXT b Second`.
- A heading that runs on from another heading, as in `TEXT a FirstTEXT b Second`. It's read as a title.

## Writing a tune
| In a tune | Means |
|-|-|
| `./././` | A phrase for the next line of the verse. Each beat takes one syllable |
| `./.<2/././` | A phrase with a step: the words go back 2 syllables, and carry on from there |
| `4=./././` | A phrase that sings line 4 again |
| `\|: /./. /./ :\|` | Phrases that are played twice, for new lines |

Only the tune marks repeats, and a marked repeat is always taken. A step needs a beat directly before
and after it, and can't go back past the line's start. A phrase has to end on the furthest syllable
that it reaches. Its length, which decides the fit and the meter, is its beats less its steps' numbers.
A tune's meter has each line's length when it's first sung, and is "with repeat" if the tune has a
step or sings a line again.

## How tunes are ranked
A tune fits a verse if it takes that many lines, and each line can be brought to its phrase's length
by dropping optional syllables. It's offered, auditioned or adopted only if it fits every verse. Tunes
are ranked by the fewest splits, then awkward accents, then dropped syllables, and then by id.

A stressed syllable on a weak beat is awkward, and so is an unstressed one on a strong beat, each time
that it's sung. A step splits a word if it leaves off, or takes up again, between two kept syllables
of that word. An audition flags such a step with an `x`:

      line 4
        .    /    .   <2  /    .   <2  /    .   <2  /    .   /     .    /
        And  our  e-      our  e-      our  e-      our  e-  ter-  nal  home.
                      x            x            x

An optional syllable is sung whenever the phrase has a beat for it. The ones to drop are chosen once
for a whole phrase, for the fewest splits and then the fewest awkward accents. In a tie, later
syllables are dropped: the last syllable on which two choices differ is left out.

## Limits
**Sizes.** The book holds 5,000 texts, 5,000 tunes and 10,000 pairings. A text has up to 40 verses, a
verse 24 lines and a line 24 syllables. A tune has up to 24 phrases, counting repeats, of 24 beats. An
id is 1 to 40 of a-z, 0-9 and `-`, and a title has up to 200 bytes. A request's lines may have 1,024
bytes each, and an upload 32,768.

**Speed.** With all of that at its worst, MATCH takes about 5 s, or 30 to 60 s if every phrase has
steps. Other editors are served meanwhile, unless memory is short. A correction that has 5,000 pairings
to check keeps other editors waiting for about half a second.

**Memory.** The server needs at least 128 MB, and a book full of the largest texts takes 4 GB. It uses
up to the machine's memory, or `STET_MEMORY` if that's set (as in `STET_MEMORY=2G`). It keeps enough
free to read the book, so where memory is short, an upload gets `ERR full` before the counts above are
reached, even if it's a correction. Lists, indexes, MATCHes and uploads then take turns. An editor who
waits 30 s for a list, an index or a MATCH gets `ERR full` and is disconnected. So is one who has
closed their side of the connection and has to wait at all.

**Connections.** The server also closes a connection after `ERR unknown` or `ERR long`, after two idle
hours, or if a request takes half an hour to arrive.

**Sending a file.** End its last line, since a request is carried out only once its line ending has
arrived. Read the replies too. A sender that hangs up without reading them may get only some of its
requests carried out.

**Backups.** Stop the server before you move its folder or restore a backup. Otherwise changes that it
has confirmed can be lost, and it may not start again.

## What's proved
`stet prove` shows that these hold for every text and tune. The proofs take the libraries and the
store at their word, and say nothing of a request that runs out of memory or time.
`stet prove --list-claims` prints their exact wording.

- **A text is read as it's written.** It's accepted exactly when its lines follow the notation and its
  limits, and every syllable is kept in order with its marks. No syllable has a dash or one of the
  refused characters between its letters, though a text that was saved before those rules may. No
  text is accepted with a `TEXT` or `CORRECT TEXT` heading after its whole words.
- **A tune is read as it's written.** Once it's split at its spaces, it's accepted exactly when it
  follows the notation and its limits. Its repeats, its steps and its meter are as described above.
- **The ranking is right.** It has exactly the tunes that fit every verse, in the order given above,
  with their counts over all verses. Each beat gets one syllable, in the line's order but for the
  steps. Only optional syllables are dropped, and they're chosen as described above.
- **An audition shows what's sung.** Each phrase is printed in turn, with each syllable in its beat's
  column and any dropped ones named. It flags just the awkward accents and splits that are counted.
- **Nothing is adopted without a selection,** and only a `SELECT` that succeeds makes one. A plain
  `ADOPT` succeeds only if the text and the tune still have the fingerprints that its audition kept.
- **Every pairing in the book can be sung,** and each index lists it once and lists nothing else.
- **A change does only what it says.** While there's room, the book takes any new id and any new
  pairing that fits. It takes a correction exactly when it has the id and every pairing still fits,
  and removes only what's in no pairing. No change disturbs another text, tune or pairing, and a
  correction that the book refuses changes nothing. A change gets `OK` only after the store has said
  that it saved one.

## What's only tested
`stet test --scripts` runs these tests, apart from slow/largest_with_steps.py, which is run by hand.

- That each command is carried out as it was typed, on the text, tune and verse that you chose. Drawn
  sessions of two editors are compared with a plain model.
- That an upload's `END` is found, and that there's no other way to begin a text's heading.
- That a refused `SELECT` or `AUDITION` always ends the one before it, that an audition's fingerprints
  are of what it printed, and that any difference changes a fingerprint.
- That a `CORRECT` that's refused for its form, its notation or lack of memory changes nothing.
- That MATCH prints the ranking in its order and with its counts, and that an audition's columns line
  up. The lists of texts and tunes, a meter's label, each reply's first line and the reasons for
  refusals are only tested too.
- That the indexes are in order, with any case, accents, punctuation, digits and vowel signs.
- That the limits are the numbers given above. The claims take them from the code.
- That the server works with editors who act at once, with a full book and with little memory.
- That a confirmed change survives a crash, a power failure or a bad disk, and that a book still opens
  if it has a text that would be refused today.
