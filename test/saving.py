#!/usr/bin/env python3
"""Checks what the built program saves against the messages that its lines name, and tries links,
permissions, pipes and more mailboxes than it may open at once. It runs in an empty folder."""
import os
import random
import resource
import subprocess
import time
from pathlib import Path

PROGRAM = os.environ["PROGRAM"]
LINES = [b"\n", b"\r\n", b"\r\r\n", b" \n", b"red\n", b"fox\r\n", b">From x\n", b"\xff\x00\n"]
FOUND = Path("found")
rng = random.Random(1)
os.umask(0o022)


def new_message(is_last):
    date = time.asctime(time.gmtime(rng.randrange(50) * 3600)).encode()
    body = b"".join(rng.choices(LINES, k=rng.choice([0, 1, 2, 5] * 50 + [300_000])))
    return b"From a@b " + date + b"\n" + body + (rng.choice([b"", b"\r", b"fox"]) if is_last else b"")


def padded(message):
    while not message.endswith(b"\n") or message.split(b"\n")[-2] not in (b"", b"\r"):
        message += b"\n"
    return message


def search(*arguments, stdout=subprocess.PIPE):
    command = [PROGRAM, "search", *arguments]
    return subprocess.run(command, stdout=stdout, stderr=subprocess.PIPE, timeout=60)


def replace_if_there():
    return ["--replace"] if FOUND.exists() else []


def columns(output):
    return [line.split(b"\t") for line in output.splitlines()]


mailboxes = {}
for name in (f"box{n}" for n in range(150)):
    count = rng.randint(1, 6)
    mailboxes[name] = [new_message(number == count) for number in range(1, count + 1)]
    Path(name).write_bytes(b"".join(mailboxes[name]))

resource.setrlimit(resource.RLIMIT_NOFILE, (64, 64))
for query in ["not zebra", "fox"]:
    for options in [[], ["--limit", "99"], ["--sort", "oldest"], ["--sort", "newest", "--limit", "99"]]:
        done = search("--save", FOUND, *replace_if_there(), *options, query, *mailboxes)
        assert done.returncode == 0 and done.stdout == search(*options, query, *mailboxes).stdout
        listed = columns(done.stdout)
        expected = [padded(mailboxes[name.decode()][int(number) - 1]) for name, number, *_ in listed]
        assert FOUND.read_bytes() == b"".join(expected), (query, options)
        again = columns(search("not zebra", FOUND).stdout)
        assert [line[2:] for line in again] == [line[2:] for line in listed], (query, options)

# Two names that are printed alike are still two mailboxes.
for name in ["a\x01", "a\x02"]:
    Path(name).write_text(f"From a@b\n\n{name}\n\n")
assert search("--save", FOUND, "--replace", "a", "a\x01", "a\x02").returncode == 0
assert FOUND.read_text() == "From a@b\n\na\x01\n\nFrom a@b\n\na\x02\n\n"

# A new file is private, an old one keeps its permissions, and the index's files have the usual ones.
assert FOUND.stat().st_mode & 0o777 == 0o600
assert {file.stat().st_mode & 0o777 for file in Path("box0.index").iterdir()} == {0o644}
FOUND.chmod(0o640)
os.symlink(FOUND, "link")
assert search("--save", "link", "--replace", "--limit", "1", "not zebra", "box0").returncode == 0
assert FOUND.read_bytes() == padded(mailboxes["box0"][0]) and FOUND.stat().st_mode & 0o777 == 0o640

# A mailbox isn't replaced under any name.
os.symlink("box0", "soft")
os.link("box0", "hard")
os.symlink("loop", "loop")  # This name can't be looked up.
for target, mailbox in [("soft", "box0"), ("box0", "soft"), ("hard", "box0")]:
    for options in [[], ["--replace"]]:
        done = search("--save", target, *options, "not zebra", "box1", "loop", mailbox)
        assert (done.returncode, done.stdout) == (2, b"") and target.encode() in done.stderr
        assert b"--replace" not in done.stderr
        assert Path("box0").read_bytes() == b"".join(mailboxes["box0"])

# Without --replace, a name is refused whatever has it.
os.mkfifo("pipe")
os.symlink("nowhere", "dangling")
for target in ["box0", "soft", "dangling", "loop", "pipe", "box0.index", "/dev/stdout"]:
    done = search("--save", target, "not zebra", "box1")
    assert (done.returncode, done.stdout) == (2, b""), done
    assert f"mailindex: {target}:".encode() in done.stderr and b"--replace" in done.stderr
assert Path("box0").read_bytes() == b"".join(mailboxes["box0"]) and not Path("nowhere").exists()

for target, *options in [
    ("pipe", "--replace"), ("/dev/stdout", "--replace"), ("box0/found", "--replace"), ("box0/found",)
]:
    done = search("--save", target, *options, "not zebra", "box0")
    assert done.returncode == 2 and f"mailindex: {target}".encode() in done.stderr, done
    assert done.stdout == search("not zebra", "box0").stdout and b"nothing was saved" in done.stderr

# If the lines can't be printed, the mail isn't saved.
reader, closed = os.pipe()
os.close(reader)
with open("/dev/full", "w") as full:
    for options in [[], ["--sort", "newest"]]:
        done = search("--save", "unsaved", *options, "not zebra", "box0", stdout=closed)
        assert (done.returncode, done.stderr) == (141, b"")
        done = search("--save", "unsaved", *options, "not zebra", "box0", stdout=full)
        assert done.returncode == 2 and b"nothing was saved" in done.stderr
assert not [name for name in os.listdir() if "unsaved" in name]
