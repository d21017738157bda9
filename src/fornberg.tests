import ./fraction { Fraction }
import ./lattice { Lattice }

type Order = Int where 0 <= it <= 5
type Nodes = List<Int> where it.size <= 8

fn table_of(nodes: [Int], order: Size) -> Table {
  var table = Table(order)
  lattice = Lattice { origin: Integer.from_int(1), stride: Integer.from_int(each(1, 2, 3)) }
  points = nodes.map(node => lattice.locate(Integer.from_int(node)))
  for i, point in points {
    table.add(point.node, points[..i].map(earlier => lattice.gap(earlier, point)), lattice.stride)
  }

  table
}

fn weights(nodes: [Int], order: Size) -> Text {
  table = table_of(nodes, order)
  table.rows.map(row => "{Fraction(row[order], table.denominator)}").join(" ")
}

test "the weights in Fornberg's paper" {
  expect weights([-2, -1, 0, 1, 2], 1) == "1/12 -2/3 0 2/3 -1/12"
  expect weights([-3, -2, -1, 0, 1, 2, 3], 2) == "1/90 -3/20 3/2 -49/18 3/2 -3/20 1/90"
  expect weights([-3, -2, -1, 0, 1, 2, 3], 4) == "-1/6 2 -13/2 28/3 -13/2 2 -1/6"
  expect weights([0, 1, 2, 3, 4], 1) == "-25/12 4 -3 4/3 -1/4"
  expect weights([0, 1, 2, 3, 4], 3) == "-5/2 9 -12 7 -3/2"
}

test "nodes may come in any order" { expect weights([3, 0, 4, 2, 1], 1) == "4/3 -25/12 -1/4 -3 4" }

test "n nodes differentiate each power below n exactly" (drawn: Nodes, order: Order) {
  table = table_of(Set.of(drawn).keys(), order)
  var factorial = 1
  for power in 0..table.nodes.size {
    var total = Integer.from_int(0)
    for i, node in table.nodes { total = total.add(table.rows[i][order].mul(node.pow(power))) }
    expect not table.denominator.is_zero()
    expect total == table.denominator.mul_int(if power == order { factorial } else { 0 })
    factorial *= power + 1
  }
}
