// Precincts that join or leave a contest after its other ballots have been proofread.
import calls { Edit, ExportCall }
import tasks
import test_tabs { css }
import server/scenarios { kill, start }
import ./candidates
import ./contests
import ./districts { DistrictDetails }
import ./main { play }
import ./office { Town, clerk, empty_office, precinct_numbered, sample_town }
import ./precinct_import
import ./precincts
import ./records { ContestDetails, PrecinctDetails }
import ./proofs

with scenarios

// By precinct number.
fn codes(town: Town) -> Map<Text, Text> {
  listed = town.office.chief.send(Server.proofs.list(town.office.id))
  Map.of(listed, it => (copy it.number, copy it.fingerprint))
}

// The precincts that are still there, but whose proofs are out of date.
fn outdated(town: Town, before: Map<Text, Text>) -> List<Text> {
  now = codes(town)
  before.keys().filter(number => now.get(number) is some(code) and code != before[number])
}

// The last names in one contest, from the top of the ballot.
fn reads(town: Town, number: Str, contest_id: Str) -> Text {
  sections = town.office.proof_of(number).ballot.sections.filter(it => it.contest_id == contest_id)
  names = sections.flat_map(section => section.candidates.map(it => copy it.details.name))
  names.map(name => Text(name.cut(' ').1 else name)).join(", ")
}

fn adding_depot(town: Town) -> ExportCall<Text> {
  Server.precincts.add(town.office.id, PrecinctDetails { number: "105", name: "Depot" })
}

fn moving_border(
  town: Town,
  district_id: Str,
  leaving: [Str] = [],
  joining: [Str] = [],
) -> ExportCall<DistrictDetails> {
  gone = leaving.map(number => copy town.office.proof_of(number).summary.precinct_id)
  come = joining.map(number => copy town.office.proof_of(number).summary.precinct_id)
  town.office.editing_district(district_id, it => {
    it.precincts = it.precincts.filter(id => not gone.has(id)) + come
  })
}

test "the sample has the proof codes that it had when every edit rotated by number" {
  play(() => {
    expect codes(sample_town()).values().map(code => Text(code.first_bytes(8))).join(" ")
      == "87f46cd5 ec532888 2357a3ad 07de92af a67b921c 7f6d2dd9 af175da5 7a4f30c6 6dc89885 be245d97 17596a5b"
  })
}

// ## Joining

test "a new precinct changes no other proof, and one that was open can still be marked"
    with test_tabs {
  play(() => {
    town = sample_town()
    if each(false, true) { town.office.print(["101", "102"]) }
    before = codes(town)
    tab = town.office.chief.open_tab("/office/{town.office.id}/ballots/quarry")
    _ = clerk().send(adding_depot(town))
    expect before.size == 11 and outdated(town, before).is_empty()
    expect reads(town, "105", "executive") == "Lindqvist, Vega, Okafor"
    expect reads(town, "105", "sheriff") == "Baptiste, Whitcomb"

    scenarios.wait(5s)
    tab.click("Mark as printed")
    tab.click("Yes, mark as printed")
    expect tab.texts(css("aside .badge")) == ["Printed"]
    expect town.office.proof_of("304").summary.printed_at is not none
  })
}

test "a precinct that's put into districts is led by whoever has fewest there" {
  play(() => {
    (town, cleo) = (sample_town(), clerk())
    before = codes(town)
    _ = cleo.send(adding_depot(town))
    for id in ["ward_1", "schools"] { _ = cleo.send(moving_border(town, id, joining: ["105"])) }
    expect outdated(town, before).is_empty()
    expect reads(town, "105", "council_1") == "Brandt, Cole, Raman"
    expect reads(town, "105", "school_board") == "Castellanos, Pruitt, Sorensen, Jefferson"
  })
}

test "pasted precincts join by number, whatever order they're pasted in" {
  play(() => {
    town = sample_town()
    before = codes(town)
    rows = "250\tEast\n100\tWest\n150\tNorth"
    _ = clerk().send(Server.precinct_import.from_sheet(town.office.id, rows))
    expect outdated(town, before).is_empty()
    expect ["100", "150", "250"].map(number => reads(town, number, "executive"))
      == ["Lindqvist, Vega, Okafor", "Vega, Okafor, Lindqvist", "Okafor, Lindqvist, Vega"]
    expect ["100", "150", "250"].map(number => reads(town, number, "sheriff"))
      == ["Baptiste, Whitcomb", "Whitcomb, Baptiste", "Baptiste, Whitcomb"]
  })
}

test "precincts that are copied into a district from another election change no other proof" {
  play(() => {
    (town, source) = (sample_town(), empty_office())
    before = codes(town)
    _ = source.add_district("Council Ward 1", ["10", "9"].map(it => source.add_precinct(it)))
    _ = clerk().send(Server.precinct_import.from_election(town.office.id, source.id))
    expect outdated(town, before).is_empty()
    expect ["9", "10"].map(number => reads(town, number, "council_1"))
      == ["Brandt, Cole, Raman", "Cole, Raman, Brandt"]
  })
}

// ## Leaving

test "deleting a precinct changes no other proof, even after a restart" {
  play(() => {
    town = sample_town()
    before = codes(town)
    clerk().send(town.office.deleting_precinct("101"))
    expect codes(town).size == 10 and outdated(town, before).is_empty()
    kill()
    start([])
    expect codes(town).size == 10 and outdated(town, before).is_empty()
  })
}

test "a precinct leaves a district and comes back, and no other proof changes" {
  play(() => {
    (town, cleo) = (sample_town(), clerk())
    before = codes(town)
    _ = cleo.send(moving_border(town, "water", leaving: ["102"]))
    expect reads(town, "102", "water_board") == ""
      and not town.office.voting_on("Measure A").has("102")
    expect outdated(town, before) == ["102"]
    _ = cleo.send(moving_border(town, "water", joining: ["102"]))
    expect reads(town, "102", "water_board") == "Moss, Abara" and codes(town) == before
  })
}

test "a precinct that comes back doesn't get its old order" {
  play(() => {
    town = sample_town()
    _ = town.office.chief.send(moving_border(town, "water", leaving: ["102"], joining: ["304"]))
    _ = town.office.chief.send(moving_border(town, "water", joining: ["102"]))
    expect reads(town, "102", "water_board") == "Abara, Moss"
  })
}

test "in one edit, those that leave are gone before any joins" {
  play(() => {
    town = sample_town()
    before = codes(town)
    _ = clerk().send(moving_border(town, "water", leaving: ["102"], joining: ["304"]))
    expect outdated(town, before) == ["102", "304"]
    expect reads(town, "304", "water_board") == "Moss, Abara"
  })
}

test "a contest that gets another area keeps its order where the two overlap" {
  play(() => {
    town = sample_town()
    (before, saved) = (codes(town), town.office.contest("water_board").details)
    change = Edit.of(saved, ContestDetails { ..saved, district_id: "ward_3" })
    _ = clerk().send(Server.contests.update(town.office.id, "water_board", change))
    expect ["301", "302", "303", "304"].map(number => reads(town, number, "water_board"))
      == ["Abara, Moss", "Moss, Abara", "Moss, Abara", "Abara, Moss"]

    // 301 and 302 now give the contest another area's name.
    expect outdated(town, before) == ["102", "103", "203", "301", "302", "303", "304"]
  })
}

// ## When keeping every order would be unfair

test "before printing, one ballot makes up for a precinct that left a contest uneven" {
  play(() => {
    town = sample_town()
    before = codes(town)
    clerk().send(town.office.deleting_precinct("103"))
    expect outdated(town, before) == ["104", "302", "304"]
    expect reads(town, "304", "executive") == "Lindqvist, Vega, Okafor"
    expect reads(town, "104", "council_1") == "Cole, Raman, Brandt"
    expect reads(town, "302", "water_board") == "Abara, Moss"
    expect ["executive", "council_1", "water_board"].map(id => town.office.tops(id))
      == [[4, 3, 3], [1, 1, 1], [2, 2]]
  })
}

test "nothing is reordered if a precinct that joins in the same edit makes up for it" {
  play(() => {
    town = sample_town()
    before = codes(town)
    _ = clerk().send(moving_border(town, "water", leaving: ["103"], joining: ["101"]))
    expect outdated(town, before) == ["101", "103"]
    expect reads(town, "101", "water_board") == "Abara, Moss"
  })
}

test "a contest that's on a printed ballot is left uneven, until a new precinct makes up for it" {
  play(() => {
    town = sample_town()
    town.office.print(["101"])
    before = codes(town)
    clerk().send(town.office.deleting_precinct("103"))
    expect town.office.tops("executive") == [4, 4, 2]

    // The water board is on no printed ballot.
    expect outdated(town, before) == ["302"]
    _ = town.office.chief.send(adding_depot(town))
    expect town.office.tops("executive") == [4, 4, 3] and outdated(town, before) == ["302"]
  })
}

// ## What still redoes a contest

test "a new starting order redoes that contest by number, and no other" {
  play(() => {
    (town, cleo) = (sample_town(), clerk())
    _ = cleo.send(adding_depot(town))
    before = town.office.proofs()
    first = town.office.candidate("sheriff", "Dale Whitcomb").id
    moved = town.office.candidate("sheriff", "Renée Baptiste").id
    cleo.send(Server.candidates.move(town.office.id, "sheriff", moved, first))
    for at, shown in town.office.proofs() {
      number = shown.summary.number
      is_hers = number is "101" | "103" | "105" | "202" | "301" | "303"
      expect reads(town, number, "sheriff")
        == if is_hers { "Baptiste, Whitcomb" } else { "Whitcomb, Baptiste" }
      expect shown.ballot.sections.filter(it => it.contest_id != "sheriff")
        == before[at].ballot.sections.filter(it => it.contest_id != "sheriff")
    }
  })
}

// ## Through the page

test "a clerk deletes a precinct, and the contest's screen shows the orders that were kept"
    with test_tabs {
  play(() => {
    town = sample_town()
    tab = clerk().open_tab("/office/{town.office.id}/precincts")
    tab.click("Delete precinct 101")
    expect tab.has_text(css("dialog"), "The others keep their order, unless")
    tab.click("Delete")
    tab.visit("/office/{town.office.id}/contests/school_board")
    expect tab.is_visible("Each ballot goes round this starting order.")
    expect tab.texts(css(".shares .number")).map(it => Text(it.replace("first on ", "")))
      == ["1 of 5", "2 of 5", "1 of 5", "1 of 5"]
    expect tab.texts(css("tbody tr > :nth-child(1)")) == ["102", "104", "201", "202", "301"]
    expect tab.texts(css("tbody tr > :nth-child(2)"))
      == ["Malik Jefferson", "Bea Castellanos", "Owen Pruitt", "Annika Sorensen", "Malik Jefferson"]
    expect tab.count(css(".alert.warning")) == 0

    tab.visit("/ballots/{town.office.id}/riverside")
    expect tab.has_text(css("aside"), "Names are rotated among the precincts")
  })
}

// ## At the same time

test "if two clerks add precincts just as the chief prints another, all three succeed" {
  play(() => {
    (town, clerks) = (sample_town(), [clerk(), clerk("dan")])
    (before, printing) = (codes(town), town.office.printing(["304"]))
    simulate(only: [], () => {
      replies = tasks.map_index(3, i => if i == 2 {
        town.office.chief.post_call(printing)
      } else {
        clerks[i].post_call(Server.precincts.add(town.office.id, precinct_numbered("{i}")))
      })

      expect replies.all(reply => reply.status() == 200) and outdated(town, before).is_empty()
      expect town.office.tops("executive") == [5, 4, 4]
    })
  })
}
