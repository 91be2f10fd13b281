#!/usr/bin/env python3
"""Checks the built program's dates, order, limits and counts against Python's own clock and sort,
on several mailboxes and in several zones."""
import collections
import email.utils
import os
import random
import subprocess
import time

PROGRAM = os.environ["PROGRAM"]
ZONES = ["UTC0", "PST8PDT,M3.2.0,M11.1.0", "BRT3BRST,M11.1.0/0,M2.3.0/0", "LINT-14"]
WIDTHS = {"year": 4, "month": 7, "day": 10}
# The end of 1969, two changes of Brazil's clocks, a new year and a leap day.
BUSY_DAYS = [0, 1518912000, 1541289600, 1704067200, 1709164800]
rng = random.Random(1)
Mail = collections.namedtuple("Mail", "mailbox number instant subject")


def write_mailbox(name, count):
    written = []
    with open(name, "w") as box:
        for number in range(1, count + 1):
            instant = rng.choice(BUSY_DAYS) + 3600 * rng.randint(-30, 30) + rng.randint(-1, 1)
            mail = Mail(name, number, rng.choice([instant] * 9 + [None]), rng.choice(["red", "fox"]))
            date = "soon" if mail.instant is None else email.utils.formatdate(instant)
            box.write(f"From a@b\nDate: {date}\nSubject: {mail.subject}\n\n")
            written.append(mail)
    return written


def shown(mail):
    if mail.instant is None:
        return "-"
    return time.strftime("%Y-%m-%d %H:%M", time.localtime(mail.instant))


def lines(found):
    return [f"{mail.mailbox}\t{mail.number}\t{shown(mail)}\t\t{mail.subject}" for mail in found]


def search(*arguments):
    done = subprocess.run([PROGRAM, "search", *arguments, *written], stdout=subprocess.PIPE, text=True)
    assert done.returncode == (0 if done.stdout else 1), arguments
    return done.stdout.splitlines()


def check(query, found):
    dated = [mail for mail in found if mail.instant is not None]
    undated = [mail for mail in found if mail.instant is None]
    for options, ordered in [
        ([], found),
        (["--sort", "oldest"], sorted(dated, key=lambda mail: mail.instant) + undated),
        (["--sort", "newest"], sorted(dated, key=lambda mail: -mail.instant) + undated),
    ]:
        limit = rng.randint(1, len(found) + 1)
        assert search(*options, query) == lines(ordered), (options, query)
        assert search(*options, f"--limit={limit}", query) == lines(ordered[:limit]), (options, query)

    for unit, width in WIDTHS.items():
        counts = sorted(collections.Counter(shown(mail)[:width] for mail in dated).items())
        counts += [("none", len(undated))] if undated else []
        assert search("--count", unit, query) == [f"{period}\t{n}" for period, n in counts], query
        for period, n in counts:
            assert len(search(f"({query}) date:{period}")) == n, (query, period)


written = {name: write_mailbox(name, n) for name, n in [("z", 900), ("empty", 0), ("a", 1), ("m", 600)]}
everything = sum(written.values(), [])
for zone in ZONES:
    os.environ["TZ"] = zone
    time.tzset()
    check("not nothing", everything)
    days = [shown(mail)[:10] for mail in everything if mail.instant is not None]
    for _ in range(3):
        first, last = (day[: rng.choice([4, 7, 10])] for day in sorted(rng.sample(days, 2)))
        within = {day for day in days if first <= day and day[: len(last)] <= last}
        query = f"date:{first}..{last}"
        check(query, [mail for mail in everything if shown(mail)[:10] in within])
        check(
            f"fox not {query}",
            [mail for mail in everything if mail.subject == "fox" and shown(mail)[:10] not in within],
        )
