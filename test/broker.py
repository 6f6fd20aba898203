"""What the scripts share: one way to start the built broker, one client and one set of covers.

This file has no #! line, so it isn't run as a script itself.
"""
import os
import resource
import signal
import socket
import subprocess
import time
from contextlib import contextmanager

PORT = int(os.environ["PORT"])

# The first three are as in src/samples.tests.
MOON = "102040,f0e0c0 102040,102040 102040,102040"
DUSK = "142444,f8e8c0 102040,102040 0c1c3c,102040"
SUN = "c02000 c02000 ffd040"
LARGEST = " ".join(",".join("f0e0c0" if x < y else "102040" for x in range(64)) for y in range(64))
MOON_DRAFT = f"DRAFT 2027-09-14 {MOON}"


def token_of(name):
    return f"the-secret-token-of-{name}"


def write_designers(names):
    with open("designers", "w") as file:
        file.writelines(f"{name} 0 {token_of(name)}\n" for name in names)


def limit_files(count):
    resource.setrlimit(resource.RLIMIT_NOFILE, (count, count))


@contextmanager
def launched(folder="data", port=PORT, prepare=None, **settings):
    """Starts the broker, and kills it when the block ends.

    `prepare` is called in the broker's process, and `settings` are added to its environment.
    """
    flags = ["--listen", f"127.0.0.1:{port}", "--designers", "designers", "--data", folder]
    server = subprocess.Popen(
        [os.environ["PROGRAM"], *flags],
        stdout=subprocess.PIPE,
        preexec_fn=prepare,
        env={**os.environ, **settings},
    )
    try:
        yield server
    finally:
        server.kill()
        server.wait()


@contextmanager
def running(*args, **options):
    """Does as `launched` does, and waits until the broker is listening."""
    with launched(*args, **options) as server:
        assert server.stdout.readline().startswith(b"listening")
        yield server


def stop_cleanly(server, how=signal.SIGTERM, seconds=10):
    server.send_signal(how)
    assert server.wait(seconds) == 0


class Designer:
    """A connection that has signed in. It reads nothing until it's told to."""

    def __init__(self, name, port=PORT):
        self.name = name
        self.socket = socket.create_connection(("127.0.0.1", port), timeout=30)
        self.lines = self.socket.makefile()
        self.notices = []
        self.expect(f"HELLO {token_of(name)}", f"OK {name}")

    def send(self, text):
        self.socket.sendall(text.encode())

    def read(self):
        assert (line := self.lines.readline()).endswith("\n"), f"it closed after {line!r}"
        return line[:-1]

    def hears(self, *lines):
        for line in lines:
            assert (heard := self.read()) == line, heard

    def expect(self, request, *lines):
        """Fails if any other line comes first, such as a notice that nobody expected."""
        self.send(f"{request}\n")
        self.hears(*lines)

    def ask(self, request):
        """Returns the reply's first line, and adds the notices that came before it to `notices`."""
        self.send(f"{request}\n")
        while (line := self.read()).startswith(("ALIKE", "APART", "RENAMED", "MISSED")):
            self.notices.append(line)
        return line

    def listing(self, request):
        return [self.read() for _ in range(int(self.ask(request).removeprefix("OK ")))]

    def hang_up(self):
        self.lines.close()
        self.socket.close()


last_report = time.monotonic()


def report(what):
    """Prints how long it has been since the last report."""
    global last_report
    print(f"{what}: {time.monotonic() - last_report:.2f} s")
    last_report = time.monotonic()
