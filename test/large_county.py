#!/usr/bin/env python3
"""Takes a large county through the built server, from entry to a withdrawal after printing.

It has 1,000 precincts in 40 districts, 50 contests of four candidates each, and 50 measures of the
largest size. This prints the slowest time for each call.
"""
import time

from built_server import call, signed_in_as_chief, slowest

PRECINCTS = 1000
WARDS, SCHOOL_DISTRICTS, COUNTY_CONTESTS, COUNTY_MEASURES = 27, 13, 10, 10
NAMES = ["Ada Lindqvist", "Ben Okafor", "Cy Castellanos", "Di Nakamura"]
QUESTION = ("Shall the county issue bonds?\n" * 70)[:2000]
CHOICES = [f"Choice {n} ".ljust(120, "c") for n in range(6)]


def add_contest(election, title, district):
    details = {"title": title, "district_id": district, "seats": 1}
    contest = call("contests/add", election_id=election, details=details)
    for name in NAMES:
        call("candidates/add", election_id=election, contest_id=contest, details={"name": name, "party": "Harbor Party"})
    return contest


def add_measure(election, label, district):
    details = {"label": label, "title": "t" * 120, "question": QUESTION, "choices": CHOICES, "district_id": district}
    call("measures/add", election_id=election, details=details)


def enter_election():
    """Returns the ids of the election and of a contest that covers every precinct."""
    date = time.strftime("%Y-%m-%d", time.gmtime(time.time() + 30 * 86400))
    election = call("elections/add", details={"title": "General", "jurisdiction": "Big County", "date": date})
    rows = "Precinct\tNeighborhood\tPolling place\tStreets\tWard\tSchools\n" + "".join(
        f"{n}\tArea {n}\tSchool {n}\tOak St, Elm St, Ash St\t{n % WARDS}\tSchools {n % SCHOOL_DISTRICTS}\n"
        for n in range(PRECINCTS)
    )
    call("precinct_import/from_sheet", election_id=election, rows=rows)
    countywide = [add_contest(election, f"Office {n}", None) for n in range(COUNTY_CONTESTS)]
    for district in call("districts/list", election_id=election):
        add_contest(election, "Director", district["id"])
    areas = [None] * COUNTY_MEASURES + [district["id"] for district in call("districts/list", election_id=election)]
    for n, area in enumerate(areas):
        add_measure(election, f"Measure {n:012}", area)
    return election, countywide[0]


def proof_codes(election):
    return {it["number"]: it["fingerprint"] for it in call("proofs/list", election_id=election)}


def change_late(election, contest):
    """Adds and deletes precincts, and then takes a contest from all but one leader's, and back."""
    before = proof_codes(election)
    call("precincts/add", election_id=election, details={"number": "0A", "name": "Depot"})
    call("precinct_import/from_sheet", election_id=election, rows="0B\tYard\t\t\tWard 0\tSchools 0")
    assert before.items() < proof_codes(election).items()
    for precinct in call("precincts/list", election_id=election):
        if precinct["details"]["number"] not in before:
            call("precincts/delete", election_id=election, seen=precinct)
    assert proof_codes(election) == before

    def leaders():
        return {it["id"]: it["names"][0] for it in call("fairness/of_contest", election_id=election, id=contest)["orders"]}

    hers = [precinct for precinct, name in leaders().items() if name == NAMES[0]]
    district = call("districts/add", election_id=election, details={"name": "Hers", "precincts": hers})
    wide = call("contests/one", election_id=election, id=contest)["details"]
    narrow = {**wide, "district_id": district}
    call("contests/update", election_id=election, id=contest, change={"was": wide, "now": narrow})
    evened = leaders()
    assert [list(evened.values()).count(name) for name in NAMES] == [63, 63, 62, 62]
    call("contests/update", election_id=election, id=contest, change={"was": narrow, "now": wide})
    assert evened.items() < leaders().items()


def print_and_withdraw(election, contest):
    ballots = call("proofs/list", election_id=election)
    assert [ballot["contest_count"] for ballot in ballots] == [COUNTY_CONTESTS + 2] * PRECINCTS
    assert [ballot["measure_count"] for ballot in ballots] == [COUNTY_MEASURES + 2] * PRECINCTS
    shares = call("fairness/of_contest", election_id=election, id=contest)["shares"]
    assert [share["tops"] for share in shares] == [PRECINCTS // len(NAMES)] * len(NAMES)

    seen = [{"precinct_id": it["precinct_id"], "fingerprint": it["fingerprint"]} for it in ballots]
    call("printing/mark_printed", election_id=election, seen=seen)
    call("elections/set_published", election_id=election, is_published=True)
    leaver = call("contests/list", election_id=election)[0]["candidates"][0]
    call("withdrawals/record", election_id=election, contest_id=contest, seen=leaver, note="")
    struck = call("measures/list", election_id=election)[0]
    call("measure_withdrawals/record", election_id=election, seen=struck, note="")

    after = call("proofs/list", election_id=election)
    assert [it["fingerprint"] for it in after] == [it["fingerprint"] for it in ballots]
    precincts = call("voters/directory")["precincts"]
    assert [precinct["notice_count"] for precinct in precincts] == [2] * PRECINCTS
    sample = call("voters/sample_ballot", election_id=election, precinct_id=precincts[-1]["id"])
    assert [notice["name"] for notice in sample["notices"]] == NAMES[:1]
    assert [notice["measure_id"] for notice in sample["measure_notices"]] == [struck["id"]]
    wordings = [(it["question"], it["choices"]) for it in sample["ballot"]["measures"]]
    assert wordings == [(QUESTION, CHOICES)] * (COUNTY_MEASURES + 2)


def main():
    with signed_in_as_chief():
        election, contest = enter_election()
        change_late(election, contest)
        print_and_withdraw(election, contest)
    for export, seconds in slowest.items():
        print(f"{seconds * 1000:6.0f} ms  {export}")


main()
