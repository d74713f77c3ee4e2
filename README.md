# Hymn and Tune Matcher

A TCP server for a hymnal committee. Select a text, see which tunes fit its syllables and stresses,
audition one verse by verse, and adopt the pairing into the book's indexes by tune and by meter.

    stet build
    tmp/main --listen 127.0.0.1:7000 --data data

There's no sign-in, so anyone who can reach that address can change the book. Connect with `nc` or
`telnet`, or try this in bash, which supplies the texts and tunes in samples.txt first:

    exec 3<> /dev/tcp/127.0.0.1/7000
    cat samples.txt >&3
    printf '%s\n' 'SELECT our-help' MATCH 'AUDITION st-anne' NEXT ADOPT 'INDEX METER' QUIT >&3
    cat <&3

Among the replies are these. Beats are `/` (strong) and `.` (weak), and `!` flags an awkward accent.

    OK 3 of 6 tunes for O God, our help in ages past
      coronation  Coronation  8.6.8.6 (CM) with repeat  2 awkward, 0 dropped
      st-anne     St Anne     8.6.8.6 (CM)              2 awkward, 0 dropped
      richmond    Richmond    8.6.8.6 (CM)              6 awkward, 0 dropped

    OK verse 2 of 2 to St Anne (in all verses: 2 awkward, 0 dropped)
      line 1
        .    /    .    /      .   /   .    /
        Un-  der  the  shad-  ow  of  thy  throne
        !    !

## Commands
| Command | What it does |
|-|-|
| `TEXT id title` | Supplies a text. Its verses follow, with blank lines between them, and then `END` |
| `TUNE id name` | Supplies a tune. Its phrases follow, and then `END` |
| `TEXTS`, `TUNES` | Lists what has been supplied |
| `SELECT text` | Chooses the text that this connection works on |
| `MATCH [count]` | Ranks the tunes that fit every verse of it, or just the best few |
| `AUDITION tune [verse]` | Prints a verse beneath the tune's beats, or says which line doesn't fit |
| `NEXT` | Goes on to the next verse |
| `ADOPT [tune]` | Puts the text in the book with this tune, or with the one being auditioned |
| `INDEX TUNE`, `INDEX METER` | Prints an index of the book |
| `WITHDRAW text tune` | Takes a pairing out of the book |
| `REMOVE TEXT id`, `REMOVE TUNE id` | Removes one that's in no pairing, so that it can be corrected |
| `HELP`, `QUIT` | Lists the commands, or closes the connection |

Requests are lines of UTF-8. A reply is `OK summary` or `ERR code message` (src/replies.stet lists the
codes), then any indented lines, and then an empty line. The server closes the connection after
`ERR unknown` and `ERR long`.

## Notation
In a text, a hyphen (`-`) separates the syllables of a word. Words are separated by spaces, or by an
em dash (`—`) or an en dash (`–`). A dash between two words reads as if a space followed it, or the
last of several in a row, so it's printed with the syllable before it. A dash with a word on only
one side is punctuation, and one that stands alone between spaces is refused.

| In a text | Means |
|-|-|
| `a-*men` | Two syllables of one word. `*` marks a stress, and an unmarked syllable is unstressed |
| `~in` | A syllable that suits any beat |
| `*pow-(er)` | An optional syllable. It can have a mark too, as in `(*O)` |
| `*God—*Lord` | Two words, just like `*God— *Lord`. Each may have any marks |

| In a tune | Means |
|-|-|
| `./././` | A phrase for the next line of the verse. Each beat takes one syllable |
| `4=./././` | A phrase that sings line 4 again |
| `\|: /./. /./ :\|` | Phrases that are played twice, for new lines |

A stressed syllable on a weak beat is awkward, and so is an unstressed one on a strong beat. Where
there's a choice of optional syllables to drop, the server takes the least awkward.

## Limits
The book holds 5,000 texts, 5,000 tunes and 10,000 pairings. A text has up to 40 verses, a verse 24
lines and a line 24 syllables. A tune has up to 24 phrases, counting repeats, of 24 beats. A request's
lines may have 1,024 bytes each, and an upload 32,768. With all of that at its worst, MATCH takes
about 5 s while other editors are still served, and the texts take 4 GB of memory.

## What's proved
These hold for every text and tune, once they've been read from their notation.
- The ranking has a supplied tune exactly when every verse fits it: the verse has the tune's number
  of lines, and each phrase has a syllable for every beat and a beat for every required syllable.
- Each beat gets one syllable, in the line's order. Only optional syllables are dropped, and no line
  goes unsung.
- A tune's awkward count is the total over all its phrases in all verses, and no other choice of
  syllables to drop would lower it. No tune is ranked below one with a higher count.
- Each column of an audition has a beat and the syllable that's sung to it, and is flagged exactly
  when that's awkward.

Two rules are checked on every change, which isn't saved if it breaks one. Every verse of an adopted
text fits its tune, and an adopted text or tune isn't changed or removed.

The rest is only tested. That includes reading the notation and its repeats, the count of dropped
syllables and the order of ties, printing rankings and lining up columns, the meters and indexes,
editors who act at once, and that a confirmed change survives a crash or a power failure.
