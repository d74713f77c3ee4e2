#!/usr/bin/env python3
"""Ranks a full book of tunes with steps, for the text that leaves the most choice of syllables to
drop, on a server with the least memory that it may have.

It takes a minute, so the gate doesn't run it. Run it in an empty folder, with the built server's
path in PROGRAM and a free port in PORT."""
import sys
from concurrent.futures import ThreadPoolExecutor
from pathlib import Path

sys.path.append(str(Path(__file__).resolve().parent.parent / "test"))
from editors import Editor, from_many_editors, start

TUNES, VERSES, PHRASES = 5_000, 40, 24

# Four steps overlap here, which is the most work that a search of such phrases found. They leave off
# or take up again at every gap, so only the first syllables of eight words can avoid a split.
PHRASE = "././<2./.<4/././<6./././.<4/././"
LINE = "(~a)-(~b)-(~c) " * 8


def tune(number):
    return f"TUNE {number:040} {number:n<200}\n{PHRASE}\n" + f"1={PHRASE}\n" * (PHRASES - 1) + "END"


server = start(STET_MEMORY="128M")
try:
    editor = Editor()
    editor.ask("TEXT t T\n" + f"{LINE}\n\n" * VERSES + "END")
    from_many_editors(lambda number: [tune(number)], TUNES)
    editor.ask("SELECT t")
    with ThreadPoolExecutor(1) as pool:
        ranking = pool.submit(editor.timed, "MATCH", f"OK {TUNES:,} of {TUNES:,} tunes")
        Editor().timed("HELP", "OK ")
        rows = ranking.result()[1:]

    counts = f"  8 with repeat  0 awkward, {16 * PHRASES * VERSES} dropped"
    assert len(rows) == TUNES and all(row.endswith(counts) for row in rows)
    page = editor.timed(f"AUDITION {0:040} {VERSES}", f"OK verse {VERSES} of {VERSES}")
    assert len(page) == 1 + 3 * PHRASES and page[3].split() == ["a"] * 24
    editor.timed("ADOPT", "OK ")
finally:
    server.kill()
