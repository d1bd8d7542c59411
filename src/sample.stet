// A made-up election for the chief clerk to try the app on. It starts out hidden from voters.
import time
import server/backend { Tx }
import ./access
import ./history
import ./rebuild
import ./records {
  CandidateDetails, Contest, ContestDetails, District, Election, ElectionDetails, Measure,
  MeasureDetails, Precinct, PrecinctDetails,
}
import ./state { State, differs_only_under }

table Place  | number: Str | neighborhood: Str | polling_place: Str             | streets: Str {
  old_town   | "101"       | "Old Town"        | "Carnegie Library, 12 Main St" | "Main St, Court Sq, Bell Ln"
  riverside  | "102"       | "Riverside"       | "The Boathouse, 3 Ferry Rd"    | "Ferry Rd, Water St, Heron Way"
  mill       | "103"       | "Mill District"   | "Union Hall, 88 Loom St"       | "Loom St, Canal St, Foundry Ave"
  college    | "104"       | "College Hill"    | "Student Center, 1 Quad Dr"    | "Quad Dr, Chapel St, Ivy Ct"
  northgate  | "201"       | "Northgate"       | "Northgate School, 40 Pine St" | "Pine St, Spruce Ave, Gate Rd"
  orchard    | "202"       | "Orchard Park"    | "The Grange, 7 Pippin Rd"      | "Pippin Rd, Cider Ln, Plum St"
  fairview   | "203"       | "Fairview"        | "Fire Station 2, 19 Vista Dr"  | "Vista Dr, Summit Ave, Lark St"
  lakeshore  | "301"       | "Lakeshore"       | "Lake Pavilion, 2 Shore Dr"    | "Shore Dr, Marina Way, Loon Ct"
  cedar      | "302"       | "Cedar Hollow"    | "Cedar School, 55 Hollow Rd"   | "Hollow Rd, Fern St, Moss Ln"
  east_farms | "303"       | "East Farms"      | "Co-op Hall, 210 Route 9"      | "Route 9, Silo Rd, Meadow Ln"
  quarry     | "304"       | "Quarry Heights"  | "Senior Center, 6 Flint St"    | "Flint St, Granite Ave"
}

table Area | title: Str {
  ward_1   | "Council Ward 1"
  ward_2   | "Council Ward 2"
  ward_3   | "Council Ward 3"
  schools  | "Riverbend School District"
  water    | "Clearwater Water District"
}

table is_inside(area: Area, place: Place) -> Bool {
  :ward_1  | :old_town or :riverside or :mill or :college => true
  :ward_2  | :northgate or :orchard or :fairview => true
  :ward_3  | :lakeshore or :cedar or :east_farms or :quarry => true
  :schools | :old_town or :riverside or :college or :northgate or :orchard or :lakeshore => true
  :water   | :riverside or :mill or :fairview or :lakeshore or :cedar => true
  _        | _                                   => false
}

table Race     | title: Str           | area: Area? | seats: Int {
  executive    | "County Executive"   | none        | 1
  sheriff      | "Sheriff"            | none        | 1
  council_1    | "Council Member"     | :ward_1     | 1
  council_2    | "Council Member"     | :ward_2     | 1
  council_3    | "Council Member"     | :ward_3     | 1
  school_board | "School Board"       | :schools    | 2
  water_board  | "Water Commissioner" | :water      | 1
}

const runners: [(Race, Str, Str)] = [
  (:executive, "Marisol Vega", "Harbor Party"),
  (:executive, "Thomas Okafor", "Prairie Party"),
  (:executive, "June Lindqvist", "Independent"),
  (:sheriff, "Dale Whitcomb", "Prairie Party"),
  (:sheriff, "Renée Baptiste", "Harbor Party"),
  (:council_1, "Priya Raman", ""),
  (:council_1, "Walter Brandt", ""),
  (:council_1, "Odessa Cole", ""),
  (:council_2, "Henry Nakamura", ""),
  (:council_2, "Lucia Ferraro", ""),
  (:council_3, "Samir Haddad", ""),
  (:council_3, "Grace Tolliver", ""),
  (:school_board, "Annika Sorensen", ""),
  (:school_board, "Malik Jefferson", ""),
  (:school_board, "Bea Castellanos", ""),
  (:school_board, "Owen Pruitt", ""),
  (:water_board, "Ingrid Moss", ""),
  (:water_board, "Felix Abara", ""),
]

const water_bond = MeasureDetails {
  label: "Measure A",
  title: "Water Main Bond",
  question: "Shall the Clearwater Water District issue up to $12 million in bonds to replace aging water mains?",
  choices: ["Yes", "No"],
  district_id: Area.water.name,
}

export mutation load(edit db: State, edit tx: Tx) -> Text {
  access.permit(tx, :load_sample)
  id = tx.new_id()

  // This is a Tuesday, nine weeks from now.
  date = time.date(tx.now).monday().plus_days(64) else panic("that's within the calendar")
  details = ElectionDetails { title: "Sample General Election", jurisdiction: "Alder County", date }
  db.elections.insert(id, Election { id, details })
  for place in Place.all {
    invariant differs_only_under(db.precincts, (old db).precincts, id)

    db.precincts.put((id, place.name), precinct(place))
  }

  for area in Area.all {
    invariant differs_only_under(db.districts, (old db).districts, id)

    db.districts.put((id, area.name), district(area))
  }

  for race in Race.all {
    invariant differs_only_under(db.contests, (old db).contests, id)

    db.put_contest(id, contest(race))
  }

  db.put_measure(id, Measure { id: "water_bond", details: water_bond, position: 0 })
  rebuild.ballots(edit db, tx, id)
  history.record(edit db, edit tx, id, "loaded the sample election")
  id
}

fn precinct(place: Place) -> Precinct {
  details = PrecinctDetails {
    number: place.number,
    name: place.neighborhood,
    polling_place: place.polling_place,
    streets: place.streets,
  }

  Precinct { id: place.name, details }
}

fn district(area: Area) -> District {
  inside = Place.all.filter(place => is_inside(area, place)).map(place => Text(place.name))
  District { id: area.name, name: area.title, precincts: Set.of(inside) }
}

fn contest(race: Race) -> Contest {
  details = ContestDetails {
    title: race.title,
    district_id: race.area.map(area => Text(area.name)),
    seats: race.seats,
  }

  var built = Contest { id: race.name, details, position: Int(race) }
  for (entered, name, party) in runners {
    if entered == race { _ = built.add_candidate(CandidateDetails { name, party }) }
  }

  built
}
