// Every point in every wind, in nested groups of 16 that each cover little ground.
//
// As in the site's views, the points are turned in place of the wind. They turn around each unit,
// so a group has a box for each unit.
part nesting

import parallel
import ./boxes { Box, Boxes }
import ./geo { Frame, Offset }
import ./grouping { Item }
import ./places { Limit }
import ./severity
import ./site { Point, Site }
import ./wide { Row, lanes, zeros }
import ./winds { Shift }

// A point in a wind, as positions in the site's lists.
pub data Spot { point: u32, wind: u32 }

// Returns where it is from each unit, exactly as the plain simulation has it.
pub fn Spot.position(self, site: Site) -> List<Box> {
  site.views.map(view => {
    at = view.locate(site.points[@point], site.shifts[@wind])
    Box.at(F32(at.east), F32(at.north))
  })
}

// Level 0 has the spots. Each node above it has the 16 below that begin at 16 times its index.
pub data Node { level: u8, index: u32 }

// This is the index of the node that's above a spot at some level.
pub spec fn above(spot: Int, level: Int) -> Int {
  claim if spot >= 0 { result >= 0 }

  if level <= 0 { spot } else { above(spot, level - 1) / lanes }
}

pub spec fn Node.has(self, spot: Int) -> Bool { @index == above(spot, @level) }

pub fn Node.child(self, k: Int) -> Node {
  Node { level: @level - 1, index: u32(Int(@index) * lanes + k) }
}

// Sixteen nodes side by side, with a row of boxes for each unit. A weight turns micrograms into
// thousandths of a node's lowest limit, and is 0 in a lane that has no node. A node's tie is the
// lowest `severity.tie` of its spots.
pub data Family { boxes: List<Boxes>, weights: Row, ties: [u32; lanes] }

pub fn Family.empty(unit_count: Size) -> Family {
  Family {
    boxes: List.filled(unit_count, Boxes.empty()),
    weights: [0.0; lanes],
    ties: [u32.max_value(); lanes],
  }
}

data Pair { east: F32, north: F32 }

fn Pair.of(offset: Offset) -> Pair { Pair { east: F32(offset.east), north: F32(offset.north) } }

inline fn Pair.to(point: Point, from: Frame) -> Pair {
  Pair.of(from.offset_to(point.position, point.direction))
}

fn Pair.turn(shift: Shift) -> Pair { Pair.of(Offset.toward(-F64(shift), 1.0)) }

fn weight_of(limit: Limit) -> F32 { F32(1000.0 / F64(limit)) }

// `turn` is where north goes.
inline fn Pair.turned(self, turn: Pair) -> Box {
  Box.at(@east * turn.north + @north * turn.east, @north * turn.north - @east * turn.east)
}

pub type Tree {
  offsets: List<List<Pair>>,  // This has each unit's points.
  weights: List<F32>,
  places: List<u32>,
  place_count: u32,
  turns: List<Pair>,
  wind_bits: u8,
  spots: List<u32> = [],            // Each has its point, above `wind_bits` for its wind.
  levels: List<List<Family>> = [],  // These begin with level 1, and end with the root's.
}
  claim every weight in @weights { weight > 0.0 }

pub spec fn Tree.spot_count(self) -> Int { @spots.size }

// Is the spot at this index that point in that wind?
pub spec fn Tree.is_spot(self, index: Int, point: Int, wind: Int) -> Bool {
  0 <= index < @spots.size and @point_of(index) == point and @wind_of(index) == wind
}

pub spec fn Tree.point_of(self, index: Int) -> Int {
  require 0 <= index < @spots.size

  Int(@spots[index]) >> @wind_bits
}

spec fn Tree.wind_of(self, index: Int) -> Int {
  require 0 <= index < @spots.size

  @spots[index] - (@point_of(index) << @wind_bits)
}

// Is each of the site's points, in each of its winds, a spot under the root?
pub spec fn Tree.is_of(self, site: Site) -> Bool {
  opaque

  @has_lists_of(site)
    and @is_nested()
    and (every point in 0..site.points.size {
      every wind in 0..site.shifts.size {
        any index in 0..@spots.size { @is_spot(index, point, wind) }
      }
    })
    and every index in 0..@spots.size { above(index, @levels.size) == 0 }
}

// Does each position in the lists stand for the same unit, point or wind as it does in the site?
spec fn Tree.has_lists_of(self, site: Site) -> Bool {
  (@offsets.size, @weights.size, @turns.size)
      == (site.views.size, site.points.size, site.shifts.size)
    and (every wind, shift in site.shifts { identical(@turns[wind], Pair.turn(shift)) })
    and (every i, point in site.points {
      identical(@weights[i], weight_of(site.places[point.place].limit))
    })
    and every unit, view in site.views {
      @offsets[unit].size == site.points.size and every i, point in site.points {
        identical(@offsets[unit][i], Pair.to(point, view.unit.position().frame()))
      }
    }
}

pub fn Tree.new(site: Site) -> Tree {
  claim result.is_of(site)

  var tree = Tree {
    offsets: parallel.map(site.views, view => {
      frame = view.unit.position().frame()
      site.points.map(point => Pair.to(point, frame))
    }),
    weights: site.points.map(point => weight_of(site.places[point.place].limit)),
    places: site.points.map(point => u32(point.place)),
    place_count: u32(site.places.size),
    turns: site.shifts.map(shift => Pair.turn(shift)),
    wind_bits: u8((site.shifts.size - 1).bit_width()),
  }

  tree.spots = tree.grouped_spots()
  prove tree.has_lists_of(site)
  prove every point in 0..site.points.size {
    every wind in 0..site.shifts.size {
      any index in 0..tree.spots.size { tree.is_spot(index, point, wind) }
    }
  }

  var count = tree.spots.size
  loop {
    invariant every index in 0..tree.spots.size { 0 <= above(index, tree.levels.size) < count }
    invariant tree.is_nested()

    count = count.ceil_div(lanes)
    level = parallel.filled_by(count.ceil_div(lanes), index => tree.family_above(index, count))
    tree.levels.push(level)
    if count == 1 { return tree }
  }
}

fn Tree.grouped_spots(self) -> List<u32> {
  proved require @offsets.size > 0 and @turns.size <= 1 << @wind_bits
  claim every point in 0..@offsets[0].size {
    every wind in 0..@turns.size {
      any id in result { id == packed(point, wind, @wind_bits) }
    }
  }

  var items = List<Item>()
  items.reserve(@weights.size * @turns.size)
  for point, offset in @offsets[0] {
    invariant every p in 0..point {
      every w in 0..@turns.size { grouping.has_id(items, packed(p, w, @wind_bits)) }
    }

    for wind, turn in @turns {
      // No wind is skipped.
      invariant every w in 0..wind { grouping.has_id(items, packed(point, w, @wind_bits)) }

      at = offset.turned(turn)
      items.push(Item { east: at.east, north: at.north, id: u32((point << @wind_bits) + wind) })
    }
  }

  grouping.group(edit items)
  items.map(item => item.id)
}

spec fn packed(point: Int, wind: Int, wind_bits: u8) -> Int { (point << wind_bits) + wind }

// Returns a family of the level above those that have been built, which has `count` nodes.
simd fn Tree.family_above(self, index: Size, count: Size) -> Family {
  proved require @is_nested()
  proved require every spot in 0..@spots.size { above(spot, @levels.size + 1) < count }
  claim @is_family(result, @levels.size + 1, index)

  var family = Family.empty(@offsets.size), spots = Family.empty(@offsets.size)
  for k in 0..min(lanes, count - index * lanes) {
    invariant @fits(family) and spots.boxes.size == @offsets.size
    invariant every spot in 0..@spots.size {
      lane = above(spot, @levels.size + 1) - index * lanes
      if 0 <= lane < k { @is_in_lane(spot, family, lane) }
    }

    node = Node { level: u8(@levels.size + 1), index: u32(index * lanes + k) }
    if node.level == 1 { @load_spots(node, edit spots) }
    children = if node.level == 1 { spots } else { @children(node) }
    family.weights[k] = wide.highest(children.weights)
    family.ties[k] = children.ties.min() else panic("a row has lanes")
    prove @is_family(children, @levels.size, node.index)
    spec before = family
    for unit, boxes in children.boxes {
      invariant family.boxes.size == @offsets.size
      invariant every u in 0..@offsets.size {
        every j in 0..lanes {
          identical(
            family.boxes[u].lane(j),
            if u < unit and j == k { children.boxes[u].around() } else { before.boxes[u].lane(j) },
          )
        }
      }

      family.boxes[unit].set(k, boxes.around())
    }
  }

  family
}

pub fn Tree.root(self) -> Node { Node { level: u8(@levels.size), index: 0 } }

// The last node of a level may have fewer than 16.
pub fn Tree.child_count(self, node: Node) -> Int {
  require node.level > 0
  claim result <= lanes and every spot in 0..@spots.size {
    if node.has(spot) { above(spot, node.level - 1) % lanes < result }
  }

  var below = @spots.size
  for level in 1..node.level {
    invariant every spot in 0..@spots.size { above(spot, level - 1) < below }

    below = below.ceil_div(lanes)
  }

  min(below - Int(node.index) * lanes, lanes)
}

pub inline fn Tree.spot(self, index: Int) -> Spot {
  claim @is_spot(index, result.point, result.wind)

  point = @spots[index] >> @wind_bits
  Spot { point, wind: @spots[index] - (point << @wind_bits) }
}

// Sets `boxes` to the node's, as each unit sees it.
pub inline fn Tree.load_boxes(self, node: Node, edit boxes: [Box]) {
  claim every spot in 0..@spots.size {
    if @is_nested() and node.has(spot) {
      every unit, box in boxes { @is_inside(spot, unit, box) }
    }
  }

  index = Int(node.index)
  if node.level == 0 {
    spot = @spot(index)
    for unit, edit box in boxes {
      invariant every done in 0..unit { @is_inside(index, done, boxes[done]) }

      box = @offsets[unit][spot.point].turned(@turns[spot.wind])
    }
  } else {
    family = @levels[node.level - 1][index / lanes]
    for unit, edit box in boxes { box = family.boxes[unit].lane(index % lanes) }
  }
}

pub inline fn Tree.weight(self, node: Node) -> F32 {
  claim every spot in 0..@spots.size {
    if @is_nested() and node.has(spot) { @is_outweighed(spot, result) }
  }

  index = Int(node.index)
  if node.level == 0 { return @weights[@spot(index).point] }
  @levels[node.level - 1][index / lanes].weights[index % lanes]
}

pub inline fn Tree.children(self, node: Node) -> read Family {
  require node.level > 1
  claim if @is_nested() { @is_family(result, node.level - 1, node.index) }

  @levels[node.level - 2][node.index]
}

// Sets `family` to the children of a node at level 1, which would take too much memory to keep.
// Lanes that have no spot repeat the last.
pub simd fn Tree.load_spots(self, node: Node, edit family: Family) {
  claim if (old family).boxes.size == @offsets.size { @is_family(family, 0, node.index) }

  first = Int(node.index) * lanes
  var points = [u32(0); lanes], sines = zeros, cosines = zeros
  for k in 0..lanes {
    invariant every j in 0..k {
      turn = Pair { east: sines[j], north: cosines[j] }
      @is_loaded(min(first + j, @spots.size - 1), points[j], turn)
    }

    invariant every j in 0..k {
      weight = if first + j < @spots.size { @weights.get(points[j]) } else { some(F32(0)) }
      identical(some(family.weights[j]), weight)
    }

    spot = @spot(min(first + k, @spots.size - 1))
    (points[k], sines[k], cosines[k]) =
      (spot.point, @turns[spot.wind].east, @turns[spot.wind].north)
    family.ties[k] = severity.tie(spot.wind, @places[spot.point], @place_count)
    family.weights[k] = if first + k < @spots.size { @weights[spot.point] } else { 0.0 }
  }

  for unit, offsets in @offsets {
    invariant every u in 0..unit {
      every j in 0..lanes {
        u < family.boxes.size
          and points[j] < @offsets[u].size
          and identical(
            family.boxes[u].lane(j),
            @offsets[u][points[j]].turned(Pair { east: sines[j], north: cosines[j] }),
          )
      }
    }

    var east = zeros, north = zeros
    for k in 0..lanes {
      invariant every j in 0..k {
        points[j] < offsets.size
          and identical(offsets[points[j]], Pair { east: east[j], north: north[j] })
      }

      (east[k], north[k]) = (offsets[points[k]].east, offsets[points[k]].north)
    }

    edit boxes = family.boxes[unit]
    for k in 0..lanes {
      invariant every j in 0..k {
        identical(
          boxes.lane(j),
          offsets[points[j]].turned(Pair { east: sines[j], north: cosines[j] }),
        )
      }

      boxes.set(k, Pair { east: east[k], north: north[k] }.turned(Pair {
        east: sines[k],
        north: cosines[k],
      }))
    }
  }

  prove every spot in first..min(first + lanes, @spots.size) {
    @is_outweighed(spot, family.weights[spot - first]) and every unit in 0..@offsets.size {
      @is_inside(spot, unit, family.boxes[unit].lane(spot - first))
    }
  }
}
