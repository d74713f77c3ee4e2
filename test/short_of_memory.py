#!/usr/bin/env python3
"""Runs the built server with little memory, and checks that what some editors send doesn't shut
the others out."""
from contextlib import contextmanager

from editors import Editor, start

MEMORY = "128M"
MAX_UPLOAD_SIZE = 32_768


@contextmanager
def small_server(folder):
    server = start(folder, STET_MEMORY=MEMORY)
    try:
        yield
    finally:
        server.kill()
        server.wait()


def check_unfinished_uploads(line):
    """That memory has room for 512 connections. Most stop just short of the end of an upload."""
    with small_server(f"unfinished-{len(line)}"):
        body = f"{line}\n" * (MAX_UPLOAD_SIZE // (len(line) + 1))
        typists = [Editor() for _ in range(480)]
        for typist in typists:
            typist.file.write(f"TEXT untitled\n{body}")
            typist.file.flush()

        editor = Editor()
        for request in ["TEXT a A\nla\nEND", "TUNE a A\n/\nEND", "SELECT a", "MATCH", "ADOPT a"]:
            editor.ask(request)
        for typist in typists:
            typist.ask("END", "ERR usage TEXT id title")


def check_book_that_fills_memory():
    with small_server("filled"):
        editor = Editor()
        verses = (("a " * 24 + "\n") * 24 + "\n") * 27
        count = 0
        while editor.ask(f"TEXT {count} T\n{verses}END", "")[0].startswith("OK "):
            count += 1
        editor.ask("TEXTS", f"OK {count} texts")


for size in [0, 1, 3, 15, 127, 1_023]:
    check_unfinished_uploads("a" * size)
check_book_that_fills_memory()
