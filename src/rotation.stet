// Rotating a contest's names, so that its rivals share the top position.

// The order of the candidates' ids on each ballot, by precinct id.
pub type Orders = Map<Text, List<Int>>

// A contest's orders, and the rivals that they were worked out for.
pub data Rotation { rivals: List<Int>, orders: Orders }

pub fn Rotation.is_for(self, rivals: [Int], precincts: [Text]) -> Bool {
  @rivals == rivals and @orders.size == precincts.size and precincts.all(id => @orders.has(id))
}

// How many ballots a rival is first on.
pub spec fn tops(orders: Orders, rival: Int) -> Int {
  orders.values().count(order => order.size > 0 and order[0] == rival)
}

// Whether rivals' counts of top positions differ by at most one.
pub spec fn is_even(orders: Orders, rivals: [Int]) -> Bool {
  every a in rivals {
    every b in rivals { tops(orders, a) <= tops(orders, b) + 1 }
  }
}

pub proof fn equal_orders_have_equal_tops(a: Orders, b: Orders) {
  claim if a == b {
    every rival: Int { tops(a, rival) == tops(b, rival) }
  }

  if a == b { permutation_of_equal_maps(a, b) }
}

// Gives each precinct an order, apart from those whose order is `kept`. Going through
// the precincts in turn, it starts each one's list at whoever has had the top position least.
pub fn rotate(rivals: [Int], precincts: [Text], kept: Orders) -> Orders {
  // If the kept orders share the top evenly, as they do when there are none, so does the result.
  claim if kept.size == 0 or is_even(kept, rivals) { is_even(result, rivals) }

  // Either way, nobody is given a top position that puts them more than one ahead of a rival.
  claim every a in rivals {
    every b in rivals {
      tops(result, a) == tops(kept, a) or tops(result, a) <= tops(result, b) + 1
    }
  }

  // A kept order stays as it is. Each of the others has every rival, once.
  claim every id, order in kept { result.get(id) == order }
  claim every id, order in result { kept.has(id) or is_permutation(order, rivals) }
  claim every id: Text { result.has(id) == (kept.has(id) or precincts.has(id)) }

  var orders = copy kept, counts = top_counts(kept)
  for id in precincts {
    invariant every rival: Int { (counts.get(rival) else 0) == tops(orders, rival) }
    invariant every rival: Int { tops(kept, rival) <= tops(orders, rival) }
    invariant every a in rivals {
      every b in rivals {
        tops(orders, a) == tops(kept, a) or tops(orders, a) <= tops(orders, b) + 1
      }
    }

    if orders.has(id) { continue }
    order = next_order(rivals, counts)
    if order.first() is some(top) { counts[top] = (counts.get(top) else 0) + 1 }
    orders[id] = order
  }

  orders
}

// Brings rivals' counts of top positions to within one of each other, by reordering as few ballots
// as that takes. Each time, it's the last of `precincts` that's led by someone who has the most.
pub fn even_out(rivals: [Int], precincts: [Text], take orders: Orders) -> Orders {
  claim is_even(result, rivals)
  claim if is_even(old orders, rivals) { identical(result, old orders) }
  claim every id: Text { result.has(id) == (old orders).has(id) }
  claim every id, order in result {
    (old orders).get(id) == order or is_permutation(order, rivals)
  }

  loop {
    counts = top_counts(orders)
    shares = rivals.map(rival => counts.get(rival) else 0)
    most = shares.max() else return orders
    if shares.all(share => most <= share + 1) { return orders }
    id = precincts.last_where(it => {
      orders.get(it)?.first() is some(top) and counts.get(top) == most
    }) else panic("whoever has the most is first in one of the precincts")

    orders[id] = next_order(rivals, counts)
  }
}

// Returns how many ballots each candidate is first on. One who is never first is left out.
pub fn top_counts(orders: Orders) -> Map<Int, Int> {
  claim every rival: Int { (result.get(rival) else 0) == tops(orders, rival) }

  var counts = Map<Int, Int>()
  for order in orders.values() {
    if order.first() is some(top) { counts[top] = (counts.get(top) else 0) + 1 }
  }

  counts
}

// Whoever has fewest goes first, or the earliest of them in a tie. The rest follow in a circle.
fn next_order(rivals: [Int], counts: Map<Int, Int>) -> List<Int> {
  claim is_permutation(result, rivals)
  claim every rival in rivals { (counts.get(result[0]) else 0) <= (counts.get(rival) else 0) }

  var lead = 0
  for at, rival in rivals {
    if (counts.get(rival) else 0) < (counts.get(rivals[lead]) else 0) { lead = at }
  }

  rivals[lead..] + rivals[..lead]
}
