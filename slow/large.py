#!/usr/bin/env python3
"""Runs the built program, $PROGRAM, on very large and awkward mailboxes. It needs 10 GB of disk."""
import os
import subprocess
import tempfile
import time

PROGRAM = os.path.abspath(os.environ["PROGRAM"])
SEPARATOR = b"From a@b Tue Mar  5 10:00:00 2024\n"
LAST = SEPARATOR + b"Subject: needle\n\nthe end\n"


def check_saving(path, count):
    """Saves all `count` messages. None ends in an empty line, so each gains a line feed."""
    found = path + ".found"
    start = time.monotonic()
    output = subprocess.check_output([PROGRAM, "search", "--save", found, "not zebra", path])
    print(f"  saving it all: {time.monotonic() - start:.1f} s")
    assert output.count(b"\n") == count
    assert os.path.getsize(found) == os.path.getsize(path) + count
    with open(found, "rb") as saved:
        saved.seek(-len(LAST) - 1, os.SEEK_END)
        assert saved.read() == LAST + b"\n"


def check(title, pieces, count, query="subject:needle"):
    """Writes the pieces, which hold `count` messages, and then one more that has to be found."""
    with tempfile.TemporaryDirectory() as folder:
        path = os.path.join(folder, "box")
        with open(path, "wb") as box:
            box.writelines(pieces)
            box.write(LAST)
        start = time.monotonic()
        [line] = subprocess.check_output([PROGRAM, "search", query, path]).splitlines()
        assert line.split(b"\t")[1] == b"%d" % (count + 1), line
        assert subprocess.check_output([PROGRAM, "show", "--raw", path, str(count + 1)]) == LAST
        print(f"{title}: {time.monotonic() - start:.1f} s")
        check_saving(path, count + 1)


prose = b" ".join(b"w%d" % (n * n % 997) for n in range(2000)) + b"\n"
check("offsets past 4 GiB", [SEPARATOR + b"\n" + prose] * 460_000, 460_000)
check("one message of 300 MB", [SEPARATOR, b"\n"] + [prose] * 31_000, 1)
check("five million empty messages", [SEPARATOR * 1000] * 5000, 5_000_000)
check("five million lines like separators", [SEPARATOR] + [b"\nFrom a@b\n" * 1000] * 5000, 1)
check("a line that takes 100 MB to settle", [SEPARATOR, b"From a@b\n", b"a" * 10**8, b":\n"], 2)
check("ten million different words", [SEPARATOR, b"\n"] + [b"x%d\n" % n for n in range(10**7)], 1)
check("one very long word", [SEPARATOR, b"\na", "\u0301\u0323".encode() * 2_000_000, b"\n"], 1)
check("a very long query", [], 0, " or ".join(["needle"] + [f"q{n}" for n in range(10_000)]))


def check_dates(count):
    """Searches `count` messages, which are out of order, with dates 15 minutes apart."""
    with tempfile.TemporaryDirectory() as folder:
        path = os.path.join(folder, "box")
        with open(path, "w") as box:
            for n in range(count):
                box.write(f"From a@b {time.asctime(time.gmtime(n * 7919 % count * 900))}\n\n")
        subprocess.check_output([PROGRAM, "index", path])
        for arguments, line_count in [
            (["date:2024"], 366 * 96),
            (["--sort", "newest", "not fox"], count),
            (["--sort", "oldest", "--limit", "10", "date:1970.."], 10),
            (["--sort", "newest", "--save", path + ".found", "not fox"], count),
            (["--count", "day", "not fox"], -(-count // 96)),
        ]:
            start = time.monotonic()
            output = subprocess.check_output([PROGRAM, "search", *arguments, path], env={"TZ": "UTC"})
            assert output.count(b"\n") == line_count, arguments
            print(f"{count:,} dated messages, {' '.join(arguments).replace(folder, '')}: {time.monotonic() - start:.1f} s")


check_dates(5_000_000)
