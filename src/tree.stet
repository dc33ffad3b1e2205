// Every point in every wind, in nested groups of 16 that each cover little ground.
//
// As in the site's views, the points are turned in place of the wind. They turn around each unit,
// so a group has a box for each unit.
import ./geo { Offset }
import ./site { Site }
import ./boxes { Box, Boxes }
import ./wide { Row, lanes, least, most }

// A point in a wind, as positions in the site's lists.
pub data Spot { point: u32, wind: u32 }

// Level 0 has the spots. Each node above it has the 16 below that begin at 16 times its index.
pub data Node { level: u8, index: u32 }

pub fn Node.child(self, k: Int) -> Node {
  Node { level: @level - 1, index: u32(Int(@index) * lanes + k) }
}

// Sixteen nodes side by side. A weight turns micrograms into thousandths of a node's lowest limit,
// and is 0 in a lane that has no node.
pub data Family { boxes: List<Boxes>, weights: Row }

// Each family has a row of weights, and a row of boxes for each unit.
data Level { boxes: List<Boxes>, weights: List<Row> }

data Pair { east: F32, north: F32 }

pub type Tree {
  pub readonly spots: List<Spot>,
  unit_count: Size,
  offsets: List<Pair>,  // This has each point, from each unit.
  weights: List<F32>,
  turns: List<Pair>,         // This has where north goes in each wind.
  levels: List<Level> = [],  // These begin with level 1, and end with the root's.
}

pub fn Tree.new(site: Site) -> Tree {
  frames = site.views.map(view => view.unit.position().frame())
  var offsets = List<Pair>()
  offsets.reserve(site.points.size * frames.size)
  for point in site.points {
    for frame in frames {
      offsets.push(pair(frame.offset_to(point.position, point.direction)))
    }
  }

  var tree = Tree {
    spots: [],
    unit_count: site.views.size,
    offsets,
    weights: site.points.map(point => F32(1000.0 / F64(site.places[point.place].limit))),
    turns: site.shifts.map(shift => pair(Offset.toward(-F64(shift), 1.0))),
  }

  tree.spots = tree.grouped_spots()
  var count = tree.spots.size
  loop {
    count = count.ceil_div(lanes)
    level = tree.next_level(count)
    tree.levels.push(level)
    if count == 1 { return tree }
  }
}

fn pair(offset: Offset) -> Pair { Pair { east: F32(offset.east), north: F32(offset.north) } }

pub fn Tree.root(self) -> Node { Node { level: u8(@levels.size), index: 0 } }

// Returns where a spot is from a unit.
pub inline fn Tree.locate(self, spot: Spot, unit: Int) -> Box {
  (at, turn) = (@offsets[Int(spot.point) * @unit_count + unit], @turns[Int(spot.wind)])
  east = at.east * turn.north + at.north * turn.east
  north = at.north * turn.north - at.east * turn.east
  Box { west: east, east, south: north, north }
}

pub inline fn Tree.box(self, node: Node, unit: Int) -> Box {
  index = Int(node.index)
  if node.level == 0 { return @locate(@spots[index], unit) }
  @levels[node.level - 1].boxes[index / lanes * @unit_count + unit].lane(index % lanes)
}

pub inline fn Tree.weight(self, node: Node) -> F32 {
  index = Int(node.index)
  if node.level == 0 { return @weights[Int(@spots[index].point)] }
  @levels[node.level - 1].weights[index / lanes][index % lanes]
}

// Sets `family` to the node's children.
pub simd fn Tree.load_children(self, node: Node, edit family: Family) {
  require node.level > 0

  index = Int(node.index)
  family.boxes.clear()
  if node.level > 1 {
    level = @levels[node.level - 2]
    family.boxes.extend(level.boxes[index * @unit_count..(index + 1) * @unit_count])
    family.weights = level.weights[index]
    return
  }

  family.boxes.grow_by(@unit_count, Boxes.empty())
  family.weights = [0.0; lanes]
  for k, spot in @spots[index * lanes..].first_items(lanes) {
    family.weights[k] = @weights[Int(spot.point)]
    for unit in 0..@unit_count { family.boxes[unit].set(k, @locate(spot, unit)) }
  }
}

// Returns the level above those that have been built, which has `count` nodes.
simd fn Tree.next_level(self, count: Size) -> Level {
  families = count.ceil_div(lanes)
  var level = Level {
    boxes: List.filled(families * @unit_count, Boxes.empty()),
    weights: List.filled(families, [F32(0); lanes]),
  }

  var children = Family { boxes: [], weights: [0.0; lanes] }
  for index in 0..count {
    @load_children(Node { level: u8(@levels.size + 1), index: u32(index) }, edit children)
    level.weights[index / lanes][index % lanes] = wide.highest(children.weights)
    for unit, boxes in children.boxes {
      level.boxes[index / lanes * @unit_count + unit].set(index % lanes, boxes.around())
    }
  }

  level
}

data Placed { east: F32, north: F32, spot: Spot }

// Orders the spots so that each node's are close together. This only affects speed.
fn Tree.grouped_spots(self) -> List<Spot> {
  var placed = List<Placed>()
  for point in 0..@weights.size {
    for wind in 0..@turns.size {
      spot = Spot { point: u32(point), wind: u32(wind) }
      box = @locate(spot, 0)
      placed.push(Placed { east: box.east, north: box.north, spot })
    }
  }

  divide(edit placed)
  placed.map(one => one.spot)
}

// Halves the spots along their longer side again and again, always between two nodes.
fn divide(edit spots: [Placed]) {
  if spots.size <= lanes { return }
  var node_size = lanes
  while node_size * lanes < spots.size { node_size *= lanes }
  middle = spots.size.ceil_div(node_size) / 2 * node_size

  var box = Box {
    west: spots[0].east,
    east: spots[0].east,
    south: spots[0].north,
    north: spots[0].north,
  }

  for one in spots {
    (box.west, box.east) = (least(box.west, one.east), most(box.east, one.east))
    (box.south, box.north) = (least(box.south, one.north), most(box.north, one.north))
  }

  is_tall = box.north - box.south > box.east - box.west
  spots.sort_by(one => if is_tall { one.north } else { one.east })
  divide(edit spots[..middle])
  divide(edit spots[middle..])
}
