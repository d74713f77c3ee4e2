#!/usr/bin/env python3
"""Runs the built server on real sockets, with as many tunes and pairings as the book allows, each
as large as it may be. Then it kills the server, and checks that nothing was lost."""
import os
import socket
import subprocess
import time
from concurrent.futures import ThreadPoolExecutor

PORT = int(os.environ["PORT"])
TEXTS, TUNES, PAIRINGS = 5_000, 5_000, 10_000


def start():
    command = [os.environ["PROGRAM"], "--listen", f"127.0.0.1:{PORT}", "--data", "data"]
    server = subprocess.Popen(command, stdout=subprocess.PIPE)
    assert server.stdout.readline().startswith(b"listening on ")
    return server


class Editor:
    def __init__(self):
        self.file = socket.create_connection(("127.0.0.1", PORT), timeout=300).makefile("rw")

    def ask(self, request, expected="OK "):
        """Returns the lines of the reply, whose status has to begin as expected."""
        self.file.write(request + "\n")
        self.file.flush()
        lines = list(iter(lambda: self.file.readline().rstrip("\n"), ""))
        assert lines and lines[0].startswith(expected), (request[:60], lines[:1])
        return lines

    def timed(self, request, expected):
        began = time.monotonic()
        lines = self.ask(request, expected)
        print(f"{request[:30]}: {time.monotonic() - began:.2f} s")
        return lines


def from_many_editors(requests_for, count, editors=50):
    def work(first):
        editor = Editor()
        for number in range(first, count, editors):
            for request in requests_for(number):
                editor.ask(request)

    with ThreadPoolExecutor(editors) as pool:
        list(pool.map(work, range(editors)))


def text(id, line, verses):
    return f"TEXT {id} {id:t<200}\n" + (f"{line}\n" * 24 + "\n") * verses + "END"


def tune(number):
    """Each tune has 24 phrases of 19 to 24 beats, and a meter of its own."""
    phrases = [("./" * 12)[: 24 - number // 6**at % 6] for at in range(24)]
    return f"TUNE {number:040} {number:n<200}\n" + "\n".join(phrases) + "\nEND"


def fill_book():
    editor = Editor()
    flexible = "(a) " * 5 + "a " * 19
    from_many_editors(lambda number: [tune(number)], TUNES)
    editor.ask(tune(TUNES), "ERR full ")

    # With 23 verses, this is as much as an upload holds.
    editor.ask(text("longest", flexible, 23))
    editor.ask("SELECT longest")
    with ThreadPoolExecutor(1) as pool:
        ranking = pool.submit(editor.timed, "MATCH", f"OK {TUNES:,} of {TUNES:,} tunes")
        Editor().timed("HELP", "OK ")
        assert len(ranking.result()) == 1 + TUNES
    assert len(editor.timed(f"AUDITION {0:040} 23", "OK verse 23 of 23")) == 1 + 4 * 24

    def adopt_two(number):
        id = f"{number:040}" if number else "longest"
        supply = [text(id, flexible, 1)] if number else []
        return supply + [f"SELECT {id}", f"ADOPT {number:040}", f"ADOPT {(number + 1) % TUNES:040}"]

    from_many_editors(adopt_two, TEXTS)
    editor.ask(text("extra", "a", 1), "ERR full ")
    editor.ask(f"ADOPT {7:040}", "ERR full ")

    listings = {
        "TEXTS": TEXTS,
        "TUNES": TUNES,
        "INDEX TUNE": TUNES + PAIRINGS,
        "INDEX METER": 2 * TUNES + PAIRINGS,
    }
    before = {request: editor.timed(request, "OK ") for request in listings}
    assert {request: len(lines) - 1 for request, lines in before.items()} == listings
    return before


server = start()
try:
    before = fill_book()
    server.kill()
    server.wait()

    server = start()
    editor = Editor()
    assert all(editor.ask(request) == lines for request, lines in before.items())
    server.terminate()
    assert server.wait(30) == 0
finally:
    server.kill()
