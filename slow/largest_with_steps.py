#!/usr/bin/env python3
"""Ranks a full book of tunes with steps, for the text that leaves the most choice of syllables to
drop, on a server with the least memory that it may have.

It takes a minute, so the gate doesn't run it. Run it in an empty folder, with the built server's
path in PROGRAM and a free port in PORT."""
import sys
from concurrent.futures import ThreadPoolExecutor
from pathlib import Path

sys.path.append(str(Path(__file__).resolve().parent.parent / "test"))
from editors import Editor, from_many_editors, running_server
from extremes import MAX_PHRASES, MAX_VERSES, SLOWEST_MUSIC, SLOWEST_WORDS

TUNES = 5_000


def tune(number):
    return f"TUNE {number:040} {number:n<200}\n{SLOWEST_MUSIC}END"


with running_server(STET_MEMORY="128M"):
    editor = Editor()
    editor.ask(f"TEXT t T\n{SLOWEST_WORDS}END")
    from_many_editors(lambda number: [tune(number)], TUNES)
    editor.ask("SELECT t")
    with ThreadPoolExecutor(1) as pool:
        ranking = pool.submit(editor.timed, "MATCH", f"OK {TUNES:,} of {TUNES:,} tunes")
        Editor().timed("HELP", "OK ")
        rows = ranking.result()[1:]

    counts = f"  8 with repeat  0 awkward, {16 * MAX_PHRASES * MAX_VERSES} dropped"
    assert len(rows) == TUNES and all(row.endswith(counts) for row in rows)
    page = editor.timed(f"AUDITION {0:040} {MAX_VERSES}", f"OK verse {MAX_VERSES} of {MAX_VERSES}")
    assert len(page) == 1 + 3 * MAX_PHRASES and page[3].split() == ["a"] * 24
    editor.timed("ADOPT", "OK ")
