// Precincts that join or leave a contest after its other ballots have been proofread.
import calls { Edit, ExportCall }
import tasks
import test_tabs { css }
import server/scenarios { kill, start }
import ./candidates
import ./contests
import ./districts { DistrictDetails }
import ./main { play }
import ./office { Office, clerk, empty_office, precinct_numbered, sample_office }
import ./precinct_import
import ./precincts
import ./records { ContestDetails, PrecinctDetails }
import ./proofs

with scenarios

// By precinct number.
fn codes(office: Office) -> Map<Text, Text> {
  listed = office.chief.send(Server.proofs.list(office.id))
  Map.of(listed, it => (copy it.number, copy it.fingerprint))
}

// The precincts that are still there, but whose proofs are out of date.
fn outdated(office: Office, before: Map<Text, Text>) -> List<Text> {
  now = codes(office)
  before.keys().filter(number => now.get(number) is some(code) and code != before[number])
}

// The last names in one contest, from the top of the ballot.
fn reads(office: Office, number: Str, contest_id: Str) -> Text {
  sections = office.proof_of(number).ballot.sections.filter(it => it.contest_id == contest_id)
  names = sections.flat_map(section => section.candidates.map(it => copy it.details.name))
  names.map(name => Text(name.cut(' ').1 else name)).join(", ")
}

fn adding_depot(office: Office) -> ExportCall<Text> {
  Server.precincts.add(office.id, PrecinctDetails { number: "105", name: "Depot" })
}

fn moving_border(
  office: Office,
  district_id: Str,
  leaving: [Str] = [],
  joining: [Str] = [],
) -> ExportCall<DistrictDetails> {
  gone = leaving.map(number => copy office.proof_of(number).summary.precinct_id)
  come = joining.map(number => copy office.proof_of(number).summary.precinct_id)
  office.editing_district(district_id, it => {
    it.precincts = it.precincts.filter(id => not gone.has(id)) + come
  })
}

test "the sample has the proof codes that it had when every edit rotated by number" {
  play(() => {
    expect codes(sample_office()).values().map(code => Text(code.first_bytes(8))).join(" ")
      == "87f46cd5 ec532888 2357a3ad 07de92af a67b921c 7f6d2dd9 af175da5 7a4f30c6 6dc89885 be245d97 17596a5b"
  })
}

// ## Joining

test "a new precinct changes no other proof, and one that was open can still be marked"
    with test_tabs {
  play(() => {
    office = sample_office()
    if each(false, true) { office.print(["101", "102"]) }
    before = codes(office)
    tab = office.chief.open_tab("/office/{office.id}/ballots/quarry")
    _ = clerk().send(adding_depot(office))
    expect before.size == 11 and outdated(office, before).is_empty()
    expect reads(office, "105", "executive") == "Lindqvist, Vega, Okafor"
    expect reads(office, "105", "sheriff") == "Baptiste, Whitcomb"

    scenarios.wait(5s)
    tab.click("Mark as printed")
    tab.click("Yes, mark as printed")
    expect tab.texts(css("aside .badge")) == ["Printed"]
    expect office.proof_of("304").summary.printed_at is not none
  })
}

test "a precinct that's put into districts is led by whoever has fewest there" {
  play(() => {
    (office, cleo) = (sample_office(), clerk())
    before = codes(office)
    _ = cleo.send(adding_depot(office))
    for id in ["ward_1", "schools"] { _ = cleo.send(moving_border(office, id, joining: ["105"])) }
    expect outdated(office, before).is_empty()
    expect reads(office, "105", "council_1") == "Brandt, Cole, Raman"
    expect reads(office, "105", "school_board") == "Castellanos, Pruitt, Sorensen, Jefferson"
  })
}

test "pasted precincts join by number, whatever order they're pasted in" {
  play(() => {
    office = sample_office()
    before = codes(office)
    rows = "250\tEast\n100\tWest\n150\tNorth"
    _ = clerk().send(Server.precinct_import.from_sheet(office.id, rows))
    expect outdated(office, before).is_empty()
    expect ["100", "150", "250"].map(number => reads(office, number, "executive"))
      == ["Lindqvist, Vega, Okafor", "Vega, Okafor, Lindqvist", "Okafor, Lindqvist, Vega"]
    expect ["100", "150", "250"].map(number => reads(office, number, "sheriff"))
      == ["Baptiste, Whitcomb", "Whitcomb, Baptiste", "Baptiste, Whitcomb"]
  })
}

test "precincts that are copied into a district from another election change no other proof" {
  play(() => {
    (office, source) = (sample_office(), empty_office())
    before = codes(office)
    _ = source.add_district("Council Ward 1", ["10", "9"].map(it => source.add_precinct(it)))
    _ = clerk().send(Server.precinct_import.from_election(office.id, source.id))
    expect outdated(office, before).is_empty()
    expect ["9", "10"].map(number => reads(office, number, "council_1"))
      == ["Brandt, Cole, Raman", "Cole, Raman, Brandt"]
  })
}

// ## Leaving

test "deleting a precinct changes no other proof, even after a restart" {
  play(() => {
    office = sample_office()
    before = codes(office)
    clerk().send(office.deleting_precinct("101"))
    expect codes(office).size == 10 and outdated(office, before).is_empty()
    kill()
    start([])
    expect codes(office).size == 10 and outdated(office, before).is_empty()
  })
}

test "a precinct leaves a district and comes back, and no other proof changes" {
  play(() => {
    (office, cleo) = (sample_office(), clerk())
    before = codes(office)
    _ = cleo.send(moving_border(office, "water", leaving: ["102"]))
    expect reads(office, "102", "water_board") == ""
      and not office.voting_on("Measure A").has("102")
    expect outdated(office, before) == ["102"]
    _ = cleo.send(moving_border(office, "water", joining: ["102"]))
    expect reads(office, "102", "water_board") == "Moss, Abara" and codes(office) == before
  })
}

test "a precinct that comes back doesn't get its old order" {
  play(() => {
    office = sample_office()
    _ = office.chief.send(moving_border(office, "water", leaving: ["102"], joining: ["304"]))
    _ = office.chief.send(moving_border(office, "water", joining: ["102"]))
    expect reads(office, "102", "water_board") == "Abara, Moss"
  })
}

test "in one edit, those that leave are gone before any joins" {
  play(() => {
    office = sample_office()
    before = codes(office)
    _ = clerk().send(moving_border(office, "water", leaving: ["102"], joining: ["304"]))
    expect outdated(office, before) == ["102", "304"]
    expect reads(office, "304", "water_board") == "Moss, Abara"
  })
}

test "a contest that gets another area keeps its order where the two overlap" {
  play(() => {
    office = sample_office()
    (before, saved) = (codes(office), office.contest("water_board").details)
    change = Edit.of(saved, ContestDetails { ..saved, district_id: "ward_3" })
    _ = clerk().send(Server.contests.update(office.id, "water_board", change))
    expect ["301", "302", "303", "304"].map(number => reads(office, number, "water_board"))
      == ["Abara, Moss", "Moss, Abara", "Moss, Abara", "Abara, Moss"]

    // 301 and 302 now give the contest another area's name.
    expect outdated(office, before) == ["102", "103", "203", "301", "302", "303", "304"]
  })
}

// ## When keeping every order would be unfair

test "before printing, one ballot makes up for a precinct that left a contest uneven" {
  play(() => {
    office = sample_office()
    before = codes(office)
    clerk().send(office.deleting_precinct("103"))
    expect outdated(office, before) == ["104", "302", "304"]
    expect reads(office, "304", "executive") == "Lindqvist, Vega, Okafor"
    expect reads(office, "104", "council_1") == "Cole, Raman, Brandt"
    expect reads(office, "302", "water_board") == "Abara, Moss"
    expect ["executive", "council_1", "water_board"].map(id => office.tops(id))
      == [[4, 3, 3], [1, 1, 1], [2, 2]]
  })
}

test "nothing is reordered if a precinct that joins in the same edit makes up for it" {
  play(() => {
    office = sample_office()
    before = codes(office)
    _ = clerk().send(moving_border(office, "water", leaving: ["103"], joining: ["101"]))
    expect outdated(office, before) == ["101", "103"]
    expect reads(office, "101", "water_board") == "Abara, Moss"
  })
}

test "a contest that's on a printed ballot is left uneven, until a new precinct makes up for it" {
  play(() => {
    office = sample_office()
    office.print(["101"])
    before = codes(office)
    clerk().send(office.deleting_precinct("103"))
    expect office.tops("executive") == [4, 4, 2]

    // The water board is on no printed ballot.
    expect outdated(office, before) == ["302"]
    _ = office.chief.send(adding_depot(office))
    expect office.tops("executive") == [4, 4, 3] and outdated(office, before) == ["302"]
  })
}

// ## What still redoes a contest

test "a new starting order redoes that contest by number, and no other" {
  play(() => {
    (office, cleo) = (sample_office(), clerk())
    _ = cleo.send(adding_depot(office))
    before = office.proofs()
    first = office.candidate("sheriff", "Dale Whitcomb").id
    moved = office.candidate("sheriff", "Renée Baptiste").id
    cleo.send(Server.candidates.move(office.id, "sheriff", moved, first))
    for at, shown in office.proofs() {
      number = shown.summary.number
      is_hers = number is "101" | "103" | "105" | "202" | "301" | "303"
      expect reads(office, number, "sheriff")
        == if is_hers { "Baptiste, Whitcomb" } else { "Whitcomb, Baptiste" }
      expect shown.ballot.sections.filter(it => it.contest_id != "sheriff")
        == before[at].ballot.sections.filter(it => it.contest_id != "sheriff")
    }
  })
}

// ## Through the page

test "a clerk deletes a precinct, and the contest's screen shows the orders that were kept"
    with test_tabs {
  play(() => {
    office = sample_office()
    tab = clerk().open_tab("/office/{office.id}/precincts")
    tab.click("Delete precinct 101")
    expect tab.has_text(css("dialog"), "The others keep their order, unless")
    tab.click("Delete")
    tab.visit("/office/{office.id}/contests/school_board")
    expect tab.is_visible("Each ballot goes round this starting order.")
    expect tab.texts(css(".shares .number")).map(it => Text(it.replace("first on ", "")))
      == ["1 of 5", "2 of 5", "1 of 5", "1 of 5"]
    expect tab.texts(css("tbody tr > :nth-child(1)")) == ["102", "104", "201", "202", "301"]
    expect tab.texts(css("tbody tr > :nth-child(2)"))
      == ["Malik Jefferson", "Bea Castellanos", "Owen Pruitt", "Annika Sorensen", "Malik Jefferson"]
    expect tab.count(css(".alert.warning")) == 0

    tab.visit("/ballots/{office.id}/riverside")
    expect tab.has_text(css("aside"), "Names are rotated among the precincts")
  })
}

// ## At the same time

test "if two clerks add precincts just as the chief prints another, all three succeed" {
  play(() => {
    (office, clerks) = (sample_office(), [clerk(), clerk("dan")])
    (before, printing) = (codes(office), office.printing(["304"]))
    simulate(only: [], () => {
      replies = tasks.map_index(3, i => if i == 2 {
        office.chief.post_call(printing)
      } else {
        clerks[i].post_call(Server.precincts.add(office.id, precinct_numbered("{i}")))
      })

      expect replies.all(reply => reply.status() == 200) and outdated(office, before).is_empty()
      expect office.tops("executive") == [5, 4, 4]
    })
  })
}
