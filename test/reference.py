#!/usr/bin/env python3
"""Has Python's own mail libraries write a mailbox of several segments, and checks that the built
program finds what a plain scan of the words that went into it does."""
import mailbox
import os
import random
import subprocess
from email.mime.application import MIMEApplication
from email.mime.multipart import MIMEMultipart
from email.mime.text import MIMEText
from email.header import Header

PROGRAM = os.environ["PROGRAM"]
WORDS = ["red", "fox", "café", "naïve", "from", "tea", "plan", "42", "old", "news", "ann", "bob"]
rng = random.Random(1)
written = []  # each message's (field, text) pairs


def text(most_words):
    return " ".join(rng.choices(WORDS, k=rng.randint(1, most_words)))


def append_mail(count):
    box = mailbox.mbox("box")
    for _ in range(count):
        subject, sender, plain, page = text(5), rng.choice(["ann", "bob"]), text(20), text(20)
        message = MIMEMultipart()
        message["Subject"] = Header(subject.title(), "utf-8")
        message["From"] = f"{sender}@example.com"
        charsets = ["utf-8", "iso-8859-1"] + ["us-ascii"] * plain.isascii()
        message.attach(MIMEText(plain.title().replace("Fox ", "Fox\n"), "plain", rng.choice(charsets)))
        message.attach(MIMEText("<p>" + page.replace(" ", "<br>") + "</p>", "html", "utf-8"))
        if rng.random() < 0.05:
            message.attach(MIMEApplication(b"red fox " * 50_000))
        box.add(message)
        written.append([("subject", subject), ("from", sender), ("body", plain), ("body", page)])
    box.close()


def run(*arguments):
    done = subprocess.run([PROGRAM, *arguments], stdout=subprocess.PIPE)
    assert done.returncode == (0 if done.stdout else 1), arguments
    return done.stdout


def random_query(depth):
    """Returns a query, and the numbers of the messages that it should find."""
    if depth == 0:
        field, phrase = rng.choice(["", "subject", "from", "body"]), text(3)
        numbers = {
            number
            for number, passages in enumerate(written, 1)
            if any(field in ("", name) and f" {phrase} " in f" {words} " for name, words in passages)
        }
        return f'{field}{":" if field else ""}"{phrase}"', numbers
    (left, lefts), (right, rights) = random_query(depth - 1), random_query(depth - 1)
    word, numbers = rng.choice([("and", lefts & rights), ("or", lefts | rights), ("not", lefts - rights)])
    return f"({left} {word} {right})", numbers


def check():
    for _ in range(30):
        query, numbers = random_query(rng.randint(0, 2))
        found = [int(line.split(b"\t")[1]) for line in run("search", query, "box").splitlines()]
        assert found == sorted(numbers), query
    box = mailbox.mbox("box")
    for key in [0, len(written) - 1] + rng.sample(range(len(written)), 10):
        assert run("show", "--raw", "box", str(key + 1)) == box.get_bytes(key, from_=True) + b"\n"
    box.close()


append_mail(3000)
assert os.path.getsize("box") > 64 << 20
assert b"built the index (3,000 messages)" in run("index", "box")
check()
for count in [1, 200]:
    append_mail(count)
    assert b"added the new mail" in run("index", "box")
    check()
