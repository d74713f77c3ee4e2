#!/usr/bin/env python3
"""Corrects a text and a tune that are each in as many pairings as they can be, in a full book. No
other editor is served while those pairings are checked, so that mustn't take as long as a MATCH."""
import time

from editors import Editor, from_many_editors, running_server
from extremes import SLOWEST_MUSIC, SLOWEST_WORDS

COUNT = 5_000
EIGHT_WORDS = "a " * 8 + "\n"


def correct(editor, request, expected):
    began = time.monotonic()
    editor.timed(f"CORRECT {request}END", expected)
    assert time.monotonic() - began < 10


with running_server():
    editor = Editor()
    editor.ask(f"TEXT t T\n{EIGHT_WORDS}END")
    editor.ask("TUNE old-100th Old Hundredth\n././././\nEND")
    editor.ask("SELECT t")
    editor.ask("ADOPT old-100th")

    def adopt_two(number):
        return [
            f"TUNE {number:04} U\n{SLOWEST_MUSIC}END", "SELECT t", f"ADOPT {number:04}",
            f"TEXT {number:04} T\n{EIGHT_WORDS}END", f"SELECT {number:04}", "ADOPT old-100th",
        ]

    from_many_editors(adopt_two, COUNT - 1)
    editor.ask("TUNE extra U\n/\nEND", "ERR full ")
    editor.ask("TEXT extra T\na\nEND", "ERR full ")

    correct(editor, f"TEXT t Longest\n{SLOWEST_WORDS}", "OK corrected text t: 40 verses")
    correct(editor, f"TUNE old-100th Old 100th\n{SLOWEST_MUSIC}", "OK corrected tune old-100th: 8 ")

    # Then only the last of the text's tunes is too long for eight words.
    correct(editor, f"TUNE {COUNT - 2:04} U\n./././././\n", "OK corrected ")
    correct(editor, f"TEXT t T\n{EIGHT_WORDS}", f"ERR misfit t is sung to {COUNT - 2:04}, ")

    index = editor.ask("INDEX TUNE", f"OK {2 * COUNT - 1:,} pairings")
    assert index.count("    Longest [t]") == COUNT
    assert "  Old 100th [old-100th], 8 with repeat" in index
