// The terms in which the tree is proved to keep each spot inside every node above it.
part of tree

spec fn Tree.is_nested(self) -> Bool {
  every below, level in @levels {
    every index, family in level { @is_family(family, below + 1, index) }
  }
}

// Is every spot under the family's nodes in its own node's lane?
spec fn Tree.is_family(self, family: Family, level: Int, index: Int) -> Bool {
  @fits(family) and every spot in 0..@spots.size {
    lane = above(spot, level) - index * lanes
    if 0 <= lane < lanes { @is_in_lane(spot, family, lane) }
  }
}

spec fn Tree.fits(self, family: Family) -> Bool {
  family.boxes.size == @offsets.size
    and wide.are_numbers(family.weights)
    and if @are_numbers() {
      every boxes in family.boxes { boxes.are_numbers() }
    }
}

// The prover can't follow sines, so that no position is a NaN is only tested.
spec fn Tree.are_numbers(self) -> Bool {
  every offsets in @offsets {
    every offset in offsets {
      every turn in @turns { offset.turned(turn).is_numbers() }
    }
  }
}

spec fn Tree.is_in_lane(self, spot: Int, family: Family, lane: Int) -> Bool {
  require 0 <= spot < @spots.size, 0 <= lane < lanes

  @is_outweighed(spot, family.weights[lane])
    and every unit, boxes in family.boxes { @is_inside(spot, unit, boxes.lane(lane)) }
}

// A higher weight stands for a lower limit.
spec fn Tree.is_outweighed(self, spot: Int, weight: F32) -> Bool {
  require 0 <= spot < @spots.size

  @weights.get(@point_of(spot)) is some(own) and own <= weight
}

// Is the spot in this box, as the unit sees it?
spec fn Tree.is_inside(self, spot: Int, unit: Int, box: Box) -> Bool {
  require 0 <= spot < @spots.size

  if @are_numbers() {
    @offsets.get(unit) is some(offsets)
      and offsets.get(@point_of(spot)) is some(offset)
      and @turns.get(@wind_of(spot)) is some(turn)
      and box.has(offset.turned(turn))
  }
}

// Are these the spot's point and its wind's turn?
spec fn Tree.is_loaded(self, spot: Int, point: Int, turn: Pair) -> Bool {
  0 <= spot < @spots.size
    and point == @point_of(spot)
    and identical(@turns.get(@wind_of(spot)), some(turn))
}
