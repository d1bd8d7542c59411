#!/usr/bin/env python3
"""Prints precinct 102's sample ballot and its proof to PDF, on Letter and on A4, and reads them.

Each has to have all that the screen shows, once and in order, with each party under its name. To try
more drawn ballots, pass their number.
"""
import os
import pathlib
import random
import sys
import unicodedata

import chromium
import pdf_text
from built_server import URL, call, cookies, signed_in_as_chief

PAPERS = {"Letter": (8.5, 11), "A4": (8.27, 11.69)}
DRAWN_BALLOTS = int(sys.argv[1]) if len(sys.argv) > 1 else 30


def load_sample():
    election = call("sample/load")
    call("elections/set_published", election_id=election, is_published=True)
    return election


def add_contest(election, title, candidates):
    contest = call("contests/add", election_id=election, details={"title": title, "district_id": None, "seats": 1})
    for name, party in candidates:
        call("candidates/add", election_id=election, contest_id=contest, details={"name": name, "party": party})


def rivals(tag, count):
    return [(f"Runner {tag}{n:02}", f"Party {tag}{n:02}") for n in range(count)]


def letters(text):
    """Leaves out what depends on where lines wrap, and on how they're styled."""
    return "".join(unicodedata.normalize("NFKC", text).upper().split())


def shown(tab, selector):
    return tab.evaluate(f"[...document.querySelectorAll({selector!r})].map(it => it.innerText)")


def fault_in(runs, screen, entries, middle):
    """`screen` is the text of the notices and the ballot, and `entries` has each name with its party."""
    wanted, on_paper = letters(screen), letters("".join(run.text for run in runs))
    if on_paper != wanted:
        same = len(os.path.commonprefix([wanted, on_paper]))
        return f"has {on_paper[same:][:30]!r} where the screen has {wanted[same:][:30]!r}"

    # A reader goes down each column of each sheet in turn.
    places = [(run.sheet, run.x > middle, run.y) for run in runs for _ in letters(run.text)]
    end, last_place = 0, (0, False, 0)
    for entry in entries:
        start = on_paper.index(letters(entry), end)
        end = start + len(letters(entry))
        if places[start][:2] != places[end - 1][:2]:
            return f"splits {entry[:30]!r}"
        if places[start] <= last_place:
            return f"has {entry[:30]!r} out of order"
        last_place = places[end - 1]


def faults_of(tab, election, label, counts=None):
    """`counts` is how many contests and names the ballot should have."""
    for kind, path in [("sample", f"/ballots/{election}"), ("proof", f"/office/{election}/ballots")]:
        tab.visit(f"{URL}{path}/riverside", shows=".paper")
        screen, entries = "".join(shown(tab, ".notice, .paper")), shown(tab, ".contest li > div")
        assert counts in (None, (len(shown(tab, ".contest")), len(entries))) and "Measure A" in screen
        for paper, (width, height) in PAPERS.items():
            if fault := fault_in(pdf_text.runs_in(tab.pdf(width, height)), screen, entries, width * 72 / 2):
                yield f"With {label}, the {kind} on {paper} {fault}."


def eight_more_contests(tab):
    election = load_sample()
    for letter in "ABCDEFGH":
        add_contest(election, f"Office {letter}", rivals(letter, 3))
    yield from faults_of(tab, election, "eight more contests", counts=(13, 38))


def one_long_contest(tab):
    for count, name_count in [(24, 38), (26, 40), (45, 59)]:
        election = load_sample()
        add_contest(election, "Judge", rivals("J", count))
        yield from faults_of(tab, election, f"{count} candidates", counts=(6, name_count))


def draw_ballot(draw):
    """Adds to the sample. A contest, a measure or a notice may each be longer than a sheet."""

    def text(start, limit, gaps=" "):
        size, gap = draw.choice([0, 0, draw.randrange(limit), limit]), draw.choice(gaps)
        return (start + "".join(f"{gap}w{n}" for n in range(size)))[: max(size, len(start))].strip()

    election = load_sample()
    for c in range(draw.choice([0, 1, 2, draw.randrange(16)])):
        count = draw.choice([draw.randrange(4), draw.randrange(12), draw.randrange(60)])
        names = [(text(name, 120), draw.choice(["", party, text(party, 120)])) for name, party in rivals(f"{c}-", count)]
        add_contest(election, text(f"Office {c}", 120), names)
    for m in range(draw.randrange(4)):
        details = {"label": f"Question {m}", "title": text("Levy", 120), "question": text("Shall we?", 2000, " \n")}
        choices = [text(f"Choice {n}", 120) for n in range(draw.randint(2, 6))]
        call("measures/add", election_id=election, details={**details, "choices": choices, "district_id": None})

    ballots = call("proofs/list", election_id=election)
    call("printing/mark_printed", election_id=election, seen=[{key: it[key] for key in ("precinct_id", "fingerprint")} for it in ballots])
    share = draw.choice([0, 0.05, 0.2])
    for contest in call("contests/list", election_id=election):
        for leaver in [it for it in contest["candidates"] if draw.random() < share]:
            call("withdrawals/record", election_id=election, contest_id=contest["id"], seen=leaver, note=text("", 2000, "  \n"))
    for struck in [it for it in call("measures/list", election_id=election) if draw.random() < share * 3]:
        call("measure_withdrawals/record", election_id=election, seen=struck, note=text("", 2000, "  \n"))
    return election


def drawn_ballots(tab):
    for seed in range(DRAWN_BALLOTS):
        yield from faults_of(tab, draw_ballot(random.Random(seed)), f"drawn ballot {seed}")


def main():
    if not chromium.PROGRAM:
        return pathlib.Path(os.environ["SKIP_FILE"]).write_text("Chromium isn't installed.")
    with signed_in_as_chief(), chromium.open_tab() as tab:
        for cookie in cookies:
            tab.send("Network.setCookie", url=URL, name=cookie.name, value=cookie.value)
        faults = [*eight_more_contests(tab), *one_long_contest(tab), *drawn_ballots(tab)]
    if faults:
        raise SystemExit("\n".join(faults))


main()
