#!/usr/bin/env python3
"""Runs the built server on real sockets, with as many tunes and pairings as the book allows, each
as large as it may be. Then it kills the server, and checks that nothing was lost."""
from concurrent.futures import ThreadPoolExecutor

from editors import Editor, from_many_editors, running_server

TEXTS, TUNES, PAIRINGS = 5_000, 5_000, 10_000


def text(id, line, verses):
    return f"TEXT {id} {id:t<200}\n" + (f"{line}\n" * 24 + "\n") * verses + "END"


def tune(number):
    """Each tune has 24 phrases of 19 to 24 beats, and a meter of its own."""
    phrases = [("./" * 12)[: 24 - number // 6**at % 6] for at in range(24)]
    return f"TUNE {number:040} {number:n<200}\n" + "\n".join(phrases) + "\nEND"


def fill_book():
    editor = Editor()
    flexible = "(a) " * 5 + "a " * 19
    from_many_editors(lambda number: [tune(number)], TUNES)
    editor.ask(tune(TUNES), "ERR full ")

    # With 23 verses, this is as much as an upload holds.
    editor.ask(text("longest", flexible, 23))
    editor.ask("SELECT longest")
    with ThreadPoolExecutor(1) as pool:
        ranking = pool.submit(editor.timed, "MATCH", f"OK {TUNES:,} of {TUNES:,} tunes")
        Editor().timed("HELP", "OK ")
        assert len(ranking.result()) == 1 + TUNES
    assert len(editor.timed(f"AUDITION {0:040} 23", "OK verse 23 of 23")) == 1 + 4 * 24

    def adopt_two(number):
        id = f"{number:040}" if number else "longest"
        supply = [text(id, flexible, 1)] if number else []
        return supply + [f"SELECT {id}", f"ADOPT {number:040}", f"ADOPT {(number + 1) % TUNES:040}"]

    from_many_editors(adopt_two, TEXTS)
    editor.ask(text("extra", "a", 1), "ERR full ")
    editor.ask(f"ADOPT {7:040}", "ERR full ")

    # A correction adds nothing, so it works in a full book.
    editor.timed("CORRECT " + text("longest", flexible, 22), "OK corrected text ")
    editor.timed("CORRECT " + tune(1).replace("nnn", "mmm"), "OK corrected tune ")

    listings = {
        "TEXTS": TEXTS,
        "TUNES": TUNES,
        "INDEX TUNE": TUNES + PAIRINGS,
        "INDEX METER": 2 * TUNES + PAIRINGS,
    }
    before = {request: editor.timed(request, "OK ") for request in listings}
    assert {request: len(lines) - 1 for request, lines in before.items()} == listings
    return before


with running_server():
    before = fill_book()

with running_server() as server:
    editor = Editor()
    assert all(editor.ask(request) == lines for request, lines in before.items())
    server.terminate()
    assert server.wait(30) == 0
