import calls { Edit, Seen }
import test_tabs { css }
import server/scenarios
import ./districts { DistrictDetails }
import ./main { play }
import ./office { empty_office, sample_office, small_town }
import ./precincts

with scenarios

test "a contest's screen shows each rival's share, and each precinct's order" with test_tabs {
  play(() => {
    office = empty_office()
    ids = ["1", "2", "3", "4", "5", "6"].map(number => office.add_precinct(number))
    ward = office.add_district("Ward", [ids[0], ids[2], ids[3], ids[5]])
    council = office.add_contest("Council", ward, names: ["Ada", "Ben", "Cy"])
    tab = office.chief.open_tab("/office/{office.id}/contests/{council}")
    expect tab.texts(css(".shares .number"))
      == ["first on 2 of 4", "first on 1 of 4", "first on 1 of 4"]
    expect (tab.attribute(css(".shares li:first-child .bar div"), "style") else "").contains("50%")
    expect tab.texts(css("tbody tr > :nth-child(1)")) == ["1", "3", "4", "6"]
    expect tab.texts(css("tbody tr > :nth-child(2)")) == ["Ada", "Ben", "Cy", "Ada"]
    expect tab.texts(css("tbody tr > :nth-child(3)"))
      == ["Ben · Cy", "Cy · Ada", "Ada · Ben", "Ben · Cy"]
  })
}

test "top positions stay even whenever a contest's precincts or candidates change" {
  play(() => {
    office = empty_office()
    ward = office.add_district("Ward", [])
    mayor = office.add_contest("Mayor", names: ["Ada", "Ben"])
    council = office.add_contest("Council", ward, names: ["Di", "Ed"])
    ids = ["1", "2", "3", "4", "5"].map(number => office.add_precinct(number))
    expect office.tops(mayor) == [3, 2] and office.tops(council) == [0, 0]

    office.add_candidate(mayor, "Cy")
    widening = Edit.of(
      DistrictDetails { name: "Ward" },
      DistrictDetails { name: "Ward", precincts: ids[..4] },
    )
    _ = office.chief.send(Server.districts.update(office.id, ward, widening))
    expect office.tops(mayor) == [2, 2, 1] and office.tops(council) == [2, 2]

    first = copy office.chief.send(Server.precincts.list(office.id))[0]
    office.chief.send(Server.precincts.delete(office.id, Seen.of(first)))
    expect office.tops(mayor) == [1, 2, 1] and office.tops(council) == [1, 2]
  })
}

test "a ward's contest is still rotated evenly after a ballot outside the ward is printed" {
  play(() => {
    town = small_town()
    town.office.print(["4"])
    town.office.withdraw(town.council, "Di")
    town.office.add_candidate(town.council, "Late")
    expect town.office.tops(town.council) == [1, 1]
  })
}

test "a withdrawn name that's first on a printed ballot is counted, and causes no warning"
    with test_tabs {
  play(() => {
    office = sample_office()
    office.print(["101", "102"])
    office.withdraw("executive", "Marisol Vega")
    tab = office.chief.open_tab("/office/{office.id}/contests/executive")
    expect tab.texts(css(".shares li > :first-child"))
      == ["Thomas Okafor", "June Lindqvist", "Marisol Vega Withdrawn"]
    expect tab.texts(css(".shares .number"))
      == ["first on 5 of 11", "first on 5 of 11", "first on 1 of 11"]
    expect tab.count(css(".alert.warning")) == 0

    // June Lindqvist is first on no printed ballot.
    for name in ["Thomas Okafor", "June Lindqvist"] { office.withdraw("executive", name) }
    tab.reload()
    expect tab.texts(css(".shares li > :first-child"))
      == ["Marisol Vega Withdrawn", "Thomas Okafor Withdrawn"]
  })
}
