#!/usr/bin/env python3
"""Fills the built broker with 50 books for each of 40 designers, which makes the longest LIST.

Then it renames one book and revises it. It does all that once with short names and small
grids, and once with the longest and the largest.
"""
import os
import socket
import subprocess
import tempfile
import time

PORT = int(os.environ["PORT"])
MOON = "102040,f0e0c0 102040,102040 102040,102040"
SUN = "c02000 c02000 ffd040"
LARGEST = " ".join(",".join("f0e0c0" if x < y else "102040" for x in range(64)) for y in range(64))


class Designer:
    def __init__(self, name):
        self.name = name
        self.socket = socket.create_connection(("127.0.0.1", PORT), timeout=60)
        self.lines = self.socket.makefile()
        self.notices = []
        self.last_number = None
        assert self.ask(f"HELLO the-secret-token-of-{name}") == f"OK {name}"

    def read(self):
        return self.lines.readline().rstrip("\n")

    def ask(self, request):
        """Returns the reply, and keeps the notices that came before it, without their numbers."""
        self.socket.sendall(f"{request}\n".encode())
        while (line := self.read()).startswith(("ALIKE", "APART", "RENAMED", "MISSED")):
            kind, self.last_number, *rest = line.split()
            self.notices.append(" ".join([kind, *rest]))
        return line

    def listing(self, request):
        return [self.read() for _ in range(int(self.ask(request).removeprefix("OK ")))]

    def news(self):
        """Returns the notices since the last call, sorted."""
        for _ in range(2):  # Notices that were waiting may follow the first reply.
            assert self.ask("SEEN 0") == "OK"
        news, self.notices = self.notices, []
        return sorted(news)


def report(what):
    global since
    print(f"{what}: {time.monotonic() - since:.2f} s")
    since = time.monotonic()


def fill_and_list(names, books, series, artwork):
    ann, bo, *others = map(Designer, names)
    draft = f"DRAFT 2027-09-14 {artwork}"
    for other in others:
        for book in books:
            assert other.ask(f"BOOK {book} SERIES {series} {draft}") == "OK"
    assert all(other.news() == [] for other in others)

    for book in books:
        assert ann.ask(f"BOOK {book} {draft}") == "OK"
    assert ann.ask(draft) == "ERR too_many_books"
    assert bo.ask(draft) == "ERR too_many_drafts"
    report("publishing")

    in_order = sorted(books)
    assert ann.listing("LIST") == [
        f"{other} 2027-09-14 palette,layout 0 {own} {theirs}"
        for other in sorted(other.name for other in others)
        for own in in_order
        for theirs in in_order
    ]
    assert ann.listing("BOOKS") == [f"{book} 2027-09-14 - 1950" for book in in_order]
    report("listing")

    assert len(ann.news()) == 97_500
    assert all(other.news() for other in others)
    renamed = "last".ljust(len(books[0]), "x")
    assert ann.ask(f"BOOK {books[0]} RENAME {books[1]}") == "ERR name_taken"
    assert ann.ask(f"BOOK {books[0]} RENAME {renamed}") == "OK"
    assert ann.news() == []
    for other in others:
        assert other.news() == [f"RENAMED {ann.name} {books[0]} {renamed}"]
        assert other.last_number == "2501"
    assert ann.listing("BOOKS") == [
        f"{book} 2027-09-14 - 1950" for book in sorted([renamed, *books[1:]])
    ]
    report("renaming")

    assert ann.ask(f"BOOK {renamed} DRAFT 2027-09-14 {SUN}") == "OK"
    assert ann.news() == sorted(
        f"APART {other.name} looks {renamed} {theirs}" for other in others for theirs in books
    )
    for other in others:
        assert other.news() == [f"APART {ann.name} looks {own} {renamed}" for own in in_order]
    report("revising")


def run(has_long_names, artwork):
    designer_size, book_size = (255, 40) if has_long_names else (0, 0)
    names = [name.rjust(designer_size, "x") for name in ["ann", "bo", *map(str, range(39))]]
    books = [f"b{i}".rjust(book_size, "x") for i in range(1, 51)]
    folder = tempfile.mkdtemp(dir=".")
    with open(f"{folder}/designers", "w") as file:
        file.writelines(f"{name} 0 the-secret-token-of-{name}\n" for name in names)

    flags = ["--listen", f"127.0.0.1:{PORT}", "--designers", "designers", "--data", "data"]
    server = subprocess.Popen([os.environ["PROGRAM"], *flags], cwd=folder, stdout=subprocess.PIPE)
    try:
        assert server.stdout.readline().startswith(b"listening")
        fill_and_list(names, books, "saga".rjust(book_size, "x"), artwork)
    finally:
        server.kill()
        server.wait()


since = time.monotonic()
run(False, MOON)
run(True, LARGEST)
