#!/usr/bin/env python3
"""Runs the built server with little memory, and checks that what some editors send doesn't shut
the others out."""
import itertools
from concurrent.futures import ThreadPoolExecutor

from editors import Editor, running_server
from extremes import LARGEST_MUSIC, LARGEST_WORDS, MOST_FULL_VERSES, full_verses

MAX_UPLOAD_SIZE = 32_768
NO_ROOM = "ERR full the server hasn't the memory for more"


def small_server(folder):
    return running_server(folder, STET_MEMORY="128M")


def check_unfinished_uploads(line):
    """That memory has room for 512 connections. Most stop just short of the end of an upload."""
    with small_server(f"unfinished-{len(line)}"):
        body = f"{line}\n" * (MAX_UPLOAD_SIZE // (len(line) + 1))
        typists = [Editor() for _ in range(480)]
        for typist in typists:
            typist.file.write(f"TEXT untitled\n{body}")
            typist.file.flush()

        editor = Editor()
        for request in ["TEXT a A\nla\nEND", "TUNE a A\n/\nEND", "SELECT a", "MATCH", "ADOPT a"]:
            editor.ask(request)
        for typist in typists:
            typist.ask("END", "ERR usage TEXT id title")


def check_open_auditions():
    """Most of those connections are left in an audition of the largest text."""
    with small_server("auditions"):
        editor = Editor()
        editor.ask(f"TEXT a A\n{LARGEST_WORDS}END")
        editor.ask(f"TUNE a A\n{LARGEST_MUSIC}END")
        listeners = [Editor() for _ in range(480)]
        for listener in listeners:
            for request in ["SELECT a", "AUDITION a"]:
                listener.ask(request)

        for request in ["TEXT b B\nla\nEND", "SELECT a", "MATCH"]:
            editor.ask(request)
        listeners[0].ask("ADOPT")


def check_uploads_that_end_at_once():
    """Far more large texts arrive than fit. Each is saved or refused, and no editor is cut off."""
    with small_server("at-once"):
        typists = [Editor() for _ in range(480)]
        for number, typist in enumerate(typists):
            typist.send(f"TEXT {number} T\n{LARGEST_WORDS}")
        for typist in typists:
            typist.send("END")

        saved = 0
        for number, typist in enumerate(typists):
            [status] = typist.read_reply()
            assert status in [f"OK text {number}: {MOST_FULL_VERSES} verses", NO_ROOM], status
            saved += status != NO_ROOM
        assert 0 < saved < len(typists), saved

        for typist in typists:
            typist.ask("QUIT")
        Editor().ask("TEXTS", f"OK {saved} texts")


def check_book_that_fills_memory(editors, verses):
    """However it was filled, the book can still be read and corrected, even after a restart."""
    words = full_verses(verses)

    def supply_until_full(first):
        editor = Editor()
        for count in itertools.count():
            [status] = editor.ask(f"TEXT {first}-{count} T\n{words}END", "")
            if not status.startswith("OK "):
                return count, status

    def check_reads():
        editor = Editor()
        editor.ask("SELECT kept")
        editor.ask("TEXTS", f"OK {1 + sum(counts):,} texts")
        for request in ["TUNES", "MATCH", "AUDITION a", "INDEX TUNE", "INDEX METER"]:
            editor.ask(request)

    folder = f"filled-{editors}-{verses}"
    with small_server(folder):
        editor = Editor()
        for request in [f"TEXT kept T\n{words}END", f"TUNE a A\n{LARGEST_MUSIC}END"]:
            editor.ask(request)
        with ThreadPoolExecutor(editors) as pool:
            counts, refusals = zip(*pool.map(supply_until_full, range(editors)))
        check_reads()
        assert set(refusals) == {NO_ROOM}, refusals

        # At about 28 KB a verse, this is a quarter of the memory.
        assert sum(counts) * verses > 1_150, counts

    with small_server(folder):
        check_reads()
        editor = Editor()
        for first, count in enumerate(counts):
            for number in range(count):
                editor.ask(f"REMOVE TEXT {first}-{number}")
        for request in [f"TEXT new T\n{words}END", "SELECT new", "ADOPT a"]:
            editor.ask(request)


def check_corrections_that_fill_memory():
    """Old versions take no room, and corrections that grow the book stop while it can be read."""
    with small_server("corrected"):
        editor = Editor()
        for number in range(300):
            editor.ask(f"TEXT {number} Short\nla\nEND")
        for number in range(300):
            editor.ask(f"CORRECT TEXT 0 Version {number}\n{LARGEST_WORDS}END")

        for number in range(300):
            [status] = editor.ask(f"CORRECT TEXT {number} Long\n{LARGEST_WORDS}END", "")
            if not status.startswith("OK "):
                break
        assert status == NO_ROOM and number > 30, (number, status)
        editor.ask(f"SELECT {number}", "OK Short: 1 verse")
        editor.ask("TEXTS", "OK 300 texts")


for size in [0, 1, 3, 15, 127, 1_024]:
    check_unfinished_uploads("a" * size)
check_open_auditions()
check_uploads_that_end_at_once()
check_corrections_that_fill_memory()
for editors, verses in itertools.product([1, 100], [1, MOST_FULL_VERSES]):
    check_book_that_fills_memory(editors, verses)
