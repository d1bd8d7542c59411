import calls { Seen }
import server/scenarios { anonymous }
import ./main { play }
import ./office { Town, small_town }
import ./voters
import ./withdrawals

with scenarios

fn read_by_voters(town: Town, number: Int) -> List<Text> {
  sample = anonymous().send(Server.voters.sample_ballot(town.office.id, town.precincts[number - 1]))
  sample.notices.map(it => "{it.name}, {it.contest} ({it.area}): {it.note}")
}

// Each of these is first in their contest, so they all have the same id.
test "a voter gets one notice for each leaver on their own ballot, with that person's note" {
  play(() => {
    town = small_town()
    town.office.publish()
    town.office.print(["1", "3"])
    for (contest_id, name) in [
      (town.water_board, "Flo"),
      (town.council, "Di"),
      (town.mayor, "Ada"),
    ] {
      seen = Seen.of(town.office.candidate(contest_id, name))
      town.office.chief.send(
        Server.withdrawals.record(town.office.id, contest_id, seen, "Bye, {name}")
      )
    }

    ada = "Ada, Mayor (Alder County): Bye, Ada"
    expect read_by_voters(town, 1) == [ada, "Di, Council (Ward): Bye, Di"]
    expect read_by_voters(town, 2).is_empty()
    expect read_by_voters(town, 3) == [ada, "Flo, Water Board (Water): Bye, Flo"]
  })
}
