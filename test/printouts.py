#!/usr/bin/env python3
"""Prints precinct 102's sample ballot and its proof to PDF, on Letter and on A4, and reads them."""
import os
import pathlib
import unicodedata

import chromium
import pdf_text
from built_server import URL, call, cookies, signed_in_as_chief

PAPERS = {"Letter": (8.5, 11), "A4": (8.27, 11.69)}


def load_sample():
    election = call("sample/load")
    call("elections/set_published", election_id=election, is_published=True)
    return election


def add_contest(election, title, candidates):
    contest = call("contests/add", election_id=election, details={"title": title, "district_id": None, "seats": 1})
    for name, party in candidates:
        call("candidates/add", election_id=election, contest_id=contest, details={"name": name, "party": party})


def rivals(tag, count):
    return [(f"Runner {tag}{n:02}", f"Party {tag}{n:02}") for n in range(count)]


def letters(text):
    """Leaves out what depends on where lines wrap, and on how they're styled."""
    return "".join(unicodedata.normalize("NFKC", text).upper().split())


def printouts(tab, election):
    """Yields what each printout is, and its runs of text, while the tab shows its screen."""
    for screen, path in [("sample", f"/ballots/{election}"), ("proof", f"/office/{election}/ballots")]:
        tab.visit(f"{URL}{path}/riverside", shows=".paper")
        for paper, size in PAPERS.items():
            yield f"the {screen} on {paper}", pdf_text.runs_in(tab.pdf(*size))


def shown(tab, selector):
    return tab.evaluate(f"[...document.querySelectorAll({selector!r})].map(it => it.innerText)")


def missing_from(tab, election, contest_count, name_count):
    for printout, runs in printouts(tab, election):
        contests, names = shown(tab, ".contest h3"), shown(tab, ".paper .name")
        assert (len(contests), len(names)) == (contest_count, name_count)
        on_paper = letters("".join(run.text for run in runs))
        if missing := [it for it in contests + names + ["Measure A"] if letters(it) not in on_paper]:
            yield f"{printout} lacks {len(missing)}, from {missing[0]}"


def eight_more_contests(tab):
    election = load_sample()
    for letter in "ABCDEFGH":
        add_contest(election, f"Office {letter}", rivals(letter, 3))
    yield from (f"With eight more contests, {fault}." for fault in missing_from(tab, election, 13, 38))


def one_long_contest(tab):
    for count, name_count in [(24, 38), (26, 40), (45, 59)]:
        election = load_sample()
        add_contest(election, "Judge", rivals("J", count))
        yield from (f"With {count} candidates, {fault}." for fault in missing_from(tab, election, 6, name_count))


def main():
    if not chromium.PROGRAM:
        return pathlib.Path(os.environ["SKIP_FILE"]).write_text("Chromium isn't installed.")
    with signed_in_as_chief(), chromium.open_tab() as tab:
        for cookie in cookies:
            tab.send("Network.setCookie", url=URL, name=cookie.name, value=cookie.value)
        faults = [*eight_more_contests(tab), *one_long_contest(tab)]
    if faults:
        raise SystemExit("\n".join(faults))


main()
