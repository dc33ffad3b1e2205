// The plain simulation's sum: every puff at every point, many points at a time.
import math { tau }
import ../geo { Offset }
import ../thinning { halved, reach_in_widths }

// A block's points fill two AVX-512 vectors, or four of AVX2's.
pub const block_size = 32
pub type Doses = [F32; block_size]

// Neighboring samples are tested against a block together.
const group_size = 8

// A puff at one moment. At a distance d from its center, it adds peak / 2^(falloff * d * d).
pub type Sample { east: F32, north: F32, falloff: F32, peak: F32, reach: F32 }

// `amount` is what the sample adds up to over all the ground, and `width` is its standard
// deviation.
pub fn Sample.new(center: Offset, width: F64, amount: F64) -> Sample {
  variance = width * width
  Sample {
    east: F32(center.east),
    north: F32(center.north),
    falloff: F32(0.5 / (variance * F64(2.0).ln())),
    peak: F32(amount / (tau * variance)),
    reach: F32(reach_in_widths * width),
  }
}

type Bounds {
  west: F32 = F32.infinity(),
  east: F32 = -F32.infinity(),
  south: F32 = F32.infinity(),
  north: F32 = -F32.infinity(),
}

fn Bounds.include(edit self, east: F32, north: F32, margin: F32) {
  @west = min(@west, east - margin)
  @east = max(@east, east + margin)
  @south = min(@south, north - margin)
  @north = max(@north, north + margin)
}

inline fn Bounds.touches(self, other: Bounds) -> Bool {
  (@west <= other.east) & (other.west <= @east) & (@south <= other.north) & (other.south <= @north)
}

// A point for each lane. The closer they are to each other, the more samples can be skipped.
pub type Block { east: [F32; block_size], north: [F32; block_size], bounds: Bounds }

pub spec fn Block.has_lane(self, k: Int, point: Offset) -> Bool {
  0 <= k < block_size
    and identical(@east[k], F32(point.east))
    and identical(@north[k], F32(point.north))
}

pub fn Block.new(points: [Offset; block_size]) -> Block {
  claim every k, point in points { result.has_lane(k, point) }

  var block = Block { east: [0.0; block_size], north: [0.0; block_size], bounds: Bounds {} }
  for k, point in points {
    block.east[k] = F32(point.east)
    block.north[k] = F32(point.north)
    block.bounds.include(F32(point.east), F32(point.north), 0.0)
  }

  block
}

// Adds every sample to each block's doses.
pub simd fn add(samples: [Sample], blocks: [Block], edit doses: [Doses]) {
  require doses.size == blocks.size

  whole_plume = bounds_of(samples)
  groups = samples.chunks(group_size).map(group => bounds_of(group))
  for b, block in blocks {
    if not whole_plume.touches(block.bounds) { continue }
    var total = doses[b]
    for g, bounds in groups {
      if not bounds.touches(block.bounds) { continue }
      first = g * group_size
      for sample in samples[first..min(first + group_size, samples.size)] {
        for k in 0..block_size {
          east = block.east[k] - sample.east
          north = block.north[k] - sample.north
          halvings = east.mul_add(east, north * north) * sample.falloff
          total[k] = sample.peak.mul_add(halved(halvings), total[k])
        }
      }
    }

    doses[b] = total
  }
}

fn bounds_of(samples: [Sample]) -> Bounds {
  var bounds = Bounds {}
  for sample in samples { bounds.include(sample.east, sample.north, sample.reach) }
  bounds
}
