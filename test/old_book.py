#!/usr/bin/env python3
"""Opens a book that an earlier server saved, with a text that would be refused today. That's the
one line "*God,our", adopted to a tune with the one phrase "/"."""
import tarfile
from pathlib import Path

from editors import Editor, running_server

with tarfile.open(Path(__file__).with_name("old_book.tar.xz")) as archive:
    archive.extractall()

with running_server(DATA_THERE="1"):
    editor = Editor()
    assert editor.ask("INDEX TUNE") == ["OK 1 pairing", "  T [t], 1", "    Joined [joined]"]
    assert editor.ask("INDEX METER")[1:] == ["  1", "    T [t]", "      Joined [joined]"]
    editor.ask("SELECT joined")
    assert editor.ask("AUDITION t") == [
        "OK verse 1 of 1 to T (in all verses: 0 awkward, 0 dropped)",
        "  line 1",
        "    /",
        "    God,our",
    ]
