import ./fixtures { home, meadow, near_meadow }
import ./places { Place }
import ./units { Unit }

fn scattered(count: Int) -> Site {
  homes = List.filled_by(count, i => {
    Place { ..home(i * 37 % 101 * 40 - 2000, i * 53 % 97 * 40), limit: 10 + i % 7 }
  })

  Site.new([meadow(), Unit { ..meadow(), longitude: near_meadow(500, 0).longitude }], homes, [
    0, -20, 90,
  ])
}

// Adds the spots under a node, after checking that its boxes and its weight cover its children's.
fn Tree.collect(self, node: Node, edit found: List<Spot>) {
  if node.level == 0 { return found.push(@spots[Int(node.index)]) }
  var children = Family { boxes: [], weights: [0.0; lanes] }
  @load_children(node, edit children)
  for k, weight in children.weights {
    if weight == 0.0 { continue }
    expect weight == @weight(node.child(k)) and weight <= @weight(node)
    for unit, boxes in children.boxes {
      (inner, outer) = (boxes.lane(k), @box(node, unit))
      expect inner == @box(node.child(k), unit)
      expect outer.west <= inner.west <= inner.east <= outer.east
      expect outer.south <= inner.south <= inner.north <= outer.north
    }

    @collect(node.child(k), edit found)
  }
}

test "every point in every wind is under the root once, inside each box above it" {
  site = scattered(each(1, 5, 6, 85, 86, 1400))
  tree = Tree.new(site)
  var found = List<Spot>()
  tree.collect(tree.root(), edit found)
  expect found.map(spot => Int(spot.point) * 3 + Int(spot.wind)).sorted()
    == List.filled_by(site.points.size * 3, i => i)
}

test "a clockwise wind turns a point counterclockwise around each unit" {
  tree = Tree.new(scattered(1))
  (near, far) =
    (tree.locate(Spot { point: 0, wind: 2 }, 0), tree.locate(Spot { point: 0, wind: 2 }, 1))
  expect near.east.is_near(0.0, 1.0) and near.north.is_near(-2000.0, 1.0)
  expect far.east.is_near(0.0, 1.0) and far.north.is_near(-2500.0, 1.0)
}
