"""Runs the built server for the scripts here, and talks to it on real sockets."""
import os
import socket
import subprocess
import time
from concurrent.futures import ThreadPoolExecutor
from contextlib import contextmanager

PORT = int(os.environ["PORT"])


@contextmanager
def running_server(folder="data", **settings):
    """Gives the server's process once it's listening, and kills it at the end of the block."""
    command = [os.environ["PROGRAM"], "--listen", f"127.0.0.1:{PORT}", "--data", folder]
    server = subprocess.Popen(command, stdout=subprocess.PIPE, env=os.environ | settings)
    try:
        assert server.stdout.readline().startswith(b"listening on ")
        yield server
    finally:
        server.kill()
        server.wait()


class Editor:
    def __init__(self):
        self.file = socket.create_connection(("127.0.0.1", PORT), timeout=300).makefile("rw")

    def send(self, request):
        self.file.write(request + "\n")
        self.file.flush()

    def read_reply(self):
        return list(iter(lambda: self.file.readline().rstrip("\n"), ""))

    def ask(self, request, expected="OK "):
        """Returns the lines of the reply, whose status has to begin as expected."""
        self.send(request)
        lines = self.read_reply()
        assert lines and lines[0].startswith(expected), (request[:60], lines[:1])
        return lines

    def timed(self, request, expected):
        began = time.monotonic()
        lines = self.ask(request, expected)
        print(f"{request[:30]}: {time.monotonic() - began:.2f} s")
        return lines


def from_many_editors(requests_for, count, editors=50):
    def work(first):
        editor = Editor()
        for number in range(first, count, editors):
            for request in requests_for(number):
                editor.ask(request)

    with ThreadPoolExecutor(editors) as pool:
        list(pool.map(work, range(editors)))
