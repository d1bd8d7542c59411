import server/scenarios
import ./main { play }
import ./office { empty_office }
import ./precinct_import
import ./precincts

with scenarios

// Each of these looks like one space on a page, and like nothing at either end of a name.
table Gap     | text: Str {
  space       | " "
  two_spaces  | "  "
  no_break    | "\u{a0}"
  zero_width  | "\u{200b} "
  soft_hyphen | " \u{ad}"
}

data Spelling { before: Gap?, between: Gap, after: Gap?, is_in_capitals: Bool }

fn Spelling.of(self, first: Str, second: Str) -> Text {
  name = "{@before?.text else ""}{first}{@between.text}{second}{@after?.text else ""}"
  if @is_in_capitals { name.upper_ascii() } else { name }
}

test "names that look alike are the same name, wherever one is entered" (
  saved: Spelling,
  typed: Spelling,
) {
  set_time_limit(2m)
  play(() => {
    (office, name, again) = (empty_office(), saved.of("North", "End"), typed.of("North", "End"))
    _ = (office.add_precinct(name), office.add_district(name, []))
    contest = office.add_contest(name, names: [name])

    expect office.add_precinct(again) fails e and e.message.contains("already")
    expect office.add_district(again, []) fails e and e.message.contains("already")
    expect office.add_contest(again) fails e and e.message.contains("already")
    expect office.add_candidate(contest, again) fails e and e.message.contains("already")
    expect office.chief.send(Server.precinct_import.from_sheet(office.id, "{again}\tDocks")) fails e
      and e.message.contains("twice")

    _ = office.chief.send(Server.precinct_import.from_sheet(office.id, "5\tDocks\t\t\t{again}"))
    expect office.districts().map(it => it.details.precincts.size) == [1]
    expect office.add_district(typed.of("Nor", "thEnd"), []) succeeds
  })
}

test "precincts go by the numbers that people see" (spellings: [Spelling; 3]) {
  set_time_limit(2m)
  play(() => {
    office = empty_office()
    ids = [(0, "10"), (1, "2"), (2, "1")].map(
      ((at, number)) => office.add_precinct(spellings[at].of("Ward", number))
    )
    expect office.chief.send(Server.precincts.list(office.id)).map(it => copy it.id)
      == ids.reversed()
  })
}
