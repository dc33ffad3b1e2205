import ./fixtures { home, meadow, near_meadow }
import ./places { Place }
import ./units { Unit }
import ./winds { Shift }

fn scattered(count: Int, shifts: [Shift]) -> Site {
  homes = List.filled_by(count, i => {
    Place { ..home(i * 37 % 101 * 40 - 2000, i * 53 % 97 * 40), limit: 10 + i % 7 }
  })

  Site.new([meadow(), Unit { ..meadow(), longitude: near_meadow(500, 0).longitude }], homes, shifts)
}

fn Tree.boxes(self, node: Node) -> List<Box> {
  var boxes = List.filled(2, Box.at(0.0, 0.0))
  @load_boxes(node, edit boxes)
  boxes
}

fn Tree.lowest_tie(self, node: Node) -> u32? {
  first = Int(node.index) << (4 * node.level)
  end = min(first + (1 << (4 * node.level)), @spots.size)
  List
    .filled_by(end - first, i => {
      spot = @spot(first + i)
      spot.wind * @place_count + @places[spot.point]
    })
    .min()
}

// Adds the spots under a node, after checking that its boxes and its weight cover its children's.
fn Tree.collect(self, node: Node, edit found: List<Spot>) {
  if node.level == 0 { return found.push(@spot(node.index)) }
  var children = Family.empty(2)
  if node.level == 1 { @load_spots(node, edit children) } else { children = @children(node) }
  for k, weight in children.weights {
    if weight == 0.0 { continue }
    expect weight == @weight(node.child(k)) and weight <= @weight(node)
    expect children.ties[k] == @lowest_tie(node.child(k))
    for unit, boxes in children.boxes {
      (inner, outer) = (boxes.lane(k), @boxes(node)[unit])
      expect inner == @boxes(node.child(k))[unit]
      expect outer.west <= inner.west <= inner.east <= outer.east
      expect outer.south <= inner.south <= inner.north <= outer.north
    }

    @collect(node.child(k), edit found)
  }
}

test "every point in every wind is under the root once, inside each box above it" {
  shifts = each([0, -20, 90], winds.shifts(20, 1))
  expect_every_spot(scattered(each(1, 5, 6, 85, 86, 1400), shifts))
}

test "the most winds that can be asked for are all under the root" {
  expect_every_spot(scattered(each(1, 12), winds.shifts(180, 1)))
}

fn expect_every_spot(site: Site) {
  tree = Tree.new(site)
  var found = List<Spot>()
  tree.collect(tree.root(), edit found)
  expect found.map(spot => Int(spot.point) * site.shifts.size + Int(spot.wind)).sorted()
    == List.filled_by(site.points.size * site.shifts.size, i => i)
}

test "each spot is where the plain simulation has it, from each unit" {
  site = scattered(20, each([0, -20, 90], winds.shifts(180, 1)))
  tree = Tree.new(site)
  for index in 0..20 * site.shifts.size {
    spot = tree.spot(index)
    for unit, box in tree.boxes(Node { level: 0, index: u32(index) }) {
      at = site.views[unit].locate(site.points[spot.point], site.shifts[spot.wind])
      expect F64(box.east).is_near(at.east, 0.002) and F64(box.north).is_near(at.north, 0.002)
    }
  }
}
