type RivalCount = Int where 1 <= it <= 7
type PrecinctCount = Int where 0 <= it <= 30

fn precinct_ids(count: Int) -> List<Text> { List.filled_by(count, i => "p{i}") }

fn spread(orders: Orders, rivals: [Int]) -> Int {
  counts = rivals.map(rival => orders.count((_, order) => order[0] == rival))
  (counts.max() else 0) - (counts.min() else 0)
}

test "the top name moves to the bottom from one precinct to the next" {
  orders = rotate([7, 3, 5], precinct_ids(4), Map())
  expect orders.values() == [[7, 3, 5], [3, 5, 7], [5, 7, 3], [7, 3, 5]]
}

test "a contest may have no rivals, or no precincts" {
  expect rotate([], ["p0"], Map()).get("p0")?.size == 0
  expect rotate([1, 2], [], Map()).size == 0
}

test "the ballots that aren't printed make up for those that are" {
  var printed = Map<Text, List<Int>>()
  printed["p0"] = [1, 2, 3]
  printed["p3"] = [1, 2, 3]
  orders = rotate([1, 3], precinct_ids(5), printed)
  expect precinct_ids(5).map(id => (orders.get(id) else panic("no order"))[0]) == [1, 3, 3, 1, 1]
}

test "those who remain still share the top evenly after a withdrawal, whatever was printed" (
  rival_count: RivalCount,
  precinct_count: PrecinctCount,
  is_printed: List<Bool>,
  leaver: RivalCount,
) {
  (rivals, precincts) = (List.filled_by(rival_count, i => i + 1), precinct_ids(precinct_count))
  var printed = rotate(rivals, precincts, Map())
  expect spread(printed, rivals) <= 1
  for i, id in precincts {
    if is_printed.get(i) != true { _ = printed.swap_remove(id) }
  }

  remaining = rivals.filter(rival => rival != leaver)
  expect spread(rotate(remaining, precincts, printed), remaining) <= 1
}

// The rivals are numbered from 0, and each precinct's list starts at its leader.
fn led_by(leaders: [Int], rival_count: Int) -> Orders {
  var orders = Map<Text, List<Int>>()
  for at, leader in leaders {
    orders["p{at}"] = List.filled_by(rival_count, i => (leader + i) % rival_count)
  }

  orders
}

test "evening out takes the last ballot of whoever has most, for the first of those who have fewest" {
  expect even_out([0, 1, 2], precinct_ids(4), led_by([0, 1, 0, 1], 3)) == led_by([0, 1, 0, 2], 3)
  expect even_out([0, 1, 2], precinct_ids(4), led_by([2, 2, 2, 2], 3)) == led_by([2, 2, 1, 0], 3)
  expect even_out([0, 1], precinct_ids(3), led_by([1, 1, 0], 2)) == led_by([1, 1, 0], 2)
  expect even_out([], ["p0"], led_by([0], 0)) == led_by([0], 0)
  expect even_out([0, 1], [], Map()).size == 0
}

test "however uneven a contest is, no fewer ballots could have been reordered to even it out" (
  rival_count: RivalCount,
  choices: List<u8>,
) {
  (rivals, precincts) = (List.filled_by(rival_count, i => i), precinct_ids(choices.size))
  leaders = choices.map(choice => Int(choice) % rival_count)
  before = led_by(leaders, rival_count)
  after = even_out(rivals, precincts, before)
  expect spread(after, rivals) <= 1
  expect after == led_by(precincts.map(id => after[id][0]), rival_count)

  // Each rival can keep an equal share, and some of them one of the spare positions too.
  (share, spare) = (choices.size / rival_count, choices.size % rival_count)
  counts = rivals.map(rival => leaders.count(leader => leader == rival))
  expect precincts.count(id => after[id] == before[id])
    == counts.sum(count => min(count, share)) + min(spare, counts.count(count => count > share))
}
