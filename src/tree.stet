// Every point in every wind, in nested groups of 16 that each cover little ground.
//
// As in the site's views, the points are turned in place of the wind. They turn around each unit,
// so a group has a box for each unit.
import parallel
import ./boxes { Box, Boxes }
import ./geo { Offset }
import ./grouping { Item }
import ./site { Site }
import ./wide { Row, lanes, zeros }

// A point in a wind, as positions in the site's lists.
pub data Spot { point: u32, wind: u32 }

// Level 0 has the spots. Each node above it has the 16 below that begin at 16 times its index.
pub data Node { level: u8, index: u32 }

pub fn Node.child(self, k: Int) -> Node {
  Node { level: @level - 1, index: u32(Int(@index) * lanes + k) }
}

// Sixteen nodes side by side, with a row of boxes for each unit. A weight turns micrograms into
// thousandths of a node's lowest limit, and is 0 in a lane that has no node. Of two readings with
// the same share, the one with the lower tie is named, and a node has its spots' lowest.
pub data Family { boxes: List<Boxes>, weights: Row, ties: [u32; lanes] }

pub inline fn tie(wind: u32, place: u32, place_count: u32) -> u32 { wind * place_count + place }

pub fn Family.empty(unit_count: Size) -> Family {
  Family {
    boxes: List.filled(unit_count, Boxes.empty()),
    weights: [0.0; lanes],
    ties: [u32.max_value(); lanes],
  }
}

data Pair { east: F32, north: F32 }

fn Pair.of(offset: Offset) -> Pair { Pair { east: F32(offset.east), north: F32(offset.north) } }

// `turn` is where north goes.
inline fn Pair.turned(self, turn: Pair) -> Box {
  Box.at(@east * turn.north + @north * turn.east, @north * turn.north - @east * turn.east)
}

pub type Tree {
  offsets: List<List<Pair>>,  // This has each unit's points.
  weights: List<F32>,
  places: List<u32>,
  place_count: u32,
  turns: List<Pair>,
  wind_bits: u8,
  spots: List<u32> = [],            // Each has its point, above `wind_bits` for its wind.
  levels: List<List<Family>> = [],  // These begin with level 1, and end with the root's.
}

pub fn Tree.new(site: Site) -> Tree {
  var tree = Tree {
    offsets: parallel.map(site.views, view => {
      frame = view.unit.position().frame()
      site.points.map(point => Pair.of(frame.offset_to(point.position, point.direction)))
    }),
    weights: site.points.map(point => F32(1000.0 / F64(site.places[point.place].limit))),
    places: site.points.map(point => u32(point.place)),
    place_count: u32(site.places.size),
    turns: site.shifts.map(shift => Pair.of(Offset.toward(-F64(shift), 1.0))),
    wind_bits: u8((site.shifts.size - 1).bit_width()),
  }

  tree.spots = tree.grouped_spots()
  var count = tree.spots.size
  loop {
    count = count.ceil_div(lanes)
    level = parallel.filled_by(count.ceil_div(lanes), index => tree.family_above(index, count))
    tree.levels.push(level)
    if count == 1 { return tree }
  }
}

fn Tree.grouped_spots(self) -> List<u32> {
  var items = List<Item>()
  items.reserve(@weights.size * @turns.size)
  for point, offset in @offsets[0] {
    for wind, turn in @turns {
      at = offset.turned(turn)
      items.push(Item { east: at.east, north: at.north, id: u32(point << @wind_bits | wind) })
    }
  }

  grouping.group(edit items)
  items.map(item => item.id)
}

// Returns a family of the level above those that have been built, which has `count` nodes.
simd fn Tree.family_above(self, index: Size, count: Size) -> Family {
  var family = Family.empty(@offsets.size), spots = Family.empty(@offsets.size)
  for k in 0..min(lanes, count - index * lanes) {
    node = Node { level: u8(@levels.size + 1), index: u32(index * lanes + k) }
    if node.level == 1 { @load_spots(node, edit spots) }
    children = if node.level == 1 { spots } else { @children(node) }
    family.weights[k] = wide.highest(children.weights)
    family.ties[k] = children.ties.min() else panic("a row has lanes")
    for unit, boxes in children.boxes { family.boxes[unit].set(k, boxes.around()) }
  }

  family
}

pub fn Tree.root(self) -> Node { Node { level: u8(@levels.size), index: 0 } }

pub inline fn Tree.spot(self, index: Int) -> Spot {
  point = @spots[index] >> @wind_bits
  Spot { point, wind: @spots[index] - (point << @wind_bits) }
}

// Sets `boxes` to the node's, as each unit sees it.
pub inline fn Tree.load_boxes(self, node: Node, edit boxes: [Box]) {
  index = Int(node.index)
  if node.level == 0 {
    spot = @spot(index)
    for unit, edit box in boxes { box = @offsets[unit][spot.point].turned(@turns[spot.wind]) }
  } else {
    family = @levels[node.level - 1][index / lanes]
    for unit, edit box in boxes { box = family.boxes[unit].lane(index % lanes) }
  }
}

pub inline fn Tree.weight(self, node: Node) -> F32 {
  index = Int(node.index)
  if node.level == 0 { return @weights[@spot(index).point] }
  @levels[node.level - 1][index / lanes].weights[index % lanes]
}

pub inline fn Tree.children(self, node: Node) -> read Family {
  require node.level > 1

  @levels[node.level - 2][node.index]
}

// Sets `family` to the children of a node at level 1, which would take too much memory to keep.
// Lanes that have no spot repeat the last.
pub simd fn Tree.load_spots(self, node: Node, edit family: Family) {
  first = Int(node.index) * lanes
  var points = [u32(0); lanes], sines = zeros, cosines = zeros
  for k in 0..lanes {
    spot = @spot(min(first + k, @spots.size - 1))
    (points[k], sines[k], cosines[k]) =
      (spot.point, @turns[spot.wind].east, @turns[spot.wind].north)
    family.ties[k] = tie(spot.wind, @places[spot.point], @place_count)
    family.weights[k] = if first + k < @spots.size { @weights[spot.point] } else { 0.0 }
  }

  for unit, offsets in @offsets {
    var east = zeros, north = zeros
    for k in 0..lanes {
      (east[k], north[k]) = (offsets[points[k]].east, offsets[points[k]].north)
    }

    edit boxes = family.boxes[unit]
    for k in 0..lanes {
      boxes.set(k, Pair { east: east[k], north: north[k] }.turned(Pair {
        east: sines[k],
        north: cosines[k],
      }))
    }
  }
}
