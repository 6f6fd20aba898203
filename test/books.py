#!/usr/bin/env python3
"""Fills the built broker with 50 books for each of 40 designers, which makes the longest LIST.

Then it renames one book and revises it. It does all that once with short names and small
grids, and once with the longest and the largest.
"""
from broker import LARGEST, MOON, SUN, Designer, report, running, write_designers


def catch_up(designer):
    """Returns the notices since the last call."""
    for _ in range(2):  # Notices that were waiting may follow the first reply.
        assert designer.ask("SEEN 0") == "OK"
    notices, designer.notices = designer.notices, []
    return notices


def news(designer):
    """Returns the notices since the last call, sorted and without their numbers."""
    return sorted(" ".join([kind, *rest]) for kind, _, *rest in map(str.split, catch_up(designer)))


def fill_and_list(names, books, series, artwork):
    ann, bo, *others = map(Designer, names)
    draft = f"DRAFT 2027-09-14 {artwork}"
    for other in others:
        for book in books:
            assert other.ask(f"BOOK {book} SERIES {series} {draft}") == "OK"
    assert all(news(other) == [] for other in others)

    for book in books:
        assert ann.ask(f"BOOK {book} {draft}") == "OK"
    assert ann.ask(draft) == "ERR too_many_books"
    assert bo.ask(draft) == "ERR too_many_drafts"
    report("publishing")

    in_order = sorted(books)
    assert ann.listing("LIST") == [
        f"{other} 2027-09-14 palette,layout 0 {own} {theirs}"
        for other in sorted(other.name for other in others)
        for own in in_order
        for theirs in in_order
    ]
    assert ann.listing("BOOKS") == [f"{book} 2027-09-14 - 1950" for book in in_order]
    report("listing")

    assert len(news(ann)) == 97_500
    assert all(news(other) for other in others)
    renamed = "last".ljust(len(books[0]), "x")
    assert ann.ask(f"BOOK {books[0]} RENAME {books[1]}") == "ERR name_taken"
    assert ann.ask(f"BOOK {books[0]} RENAME {renamed}") == "OK"
    assert news(ann) == []
    for other in others:
        assert catch_up(other) == [f"RENAMED 2501 {ann.name} {books[0]} {renamed}"]
    assert ann.listing("BOOKS") == [
        f"{book} 2027-09-14 - 1950" for book in sorted([renamed, *books[1:]])
    ]
    report("renaming")

    assert ann.ask(f"BOOK {renamed} DRAFT 2027-09-14 {SUN}") == "OK"
    assert news(ann) == sorted(
        f"APART {other.name} looks {renamed} {theirs}" for other in others for theirs in books
    )
    for other in others:
        assert news(other) == [f"APART {ann.name} looks {own} {renamed}" for own in in_order]
    report("revising")


def run(has_long_names, artwork):
    designer_size, book_size = (255, 40) if has_long_names else (0, 0)
    names = [name.rjust(designer_size, "x") for name in ["ann", "bo", *map(str, range(39))]]
    books = [f"b{i}".rjust(book_size, "x") for i in range(1, 51)]
    write_designers(names)
    with running(f"data-{book_size}"):
        fill_and_list(names, books, "saga".rjust(book_size, "x"), artwork)


run(False, MOON)
run(True, LARGEST)
