// Upper bounds on a clump's smoke, which are far cheaper than its samples.
//
// Its blur is one bell curve for each minute, which is nowhere lower than the sum of its samples.
// Its streak is far rougher: a box around a whole quarter's centers, with their highest peak and
// slowest falloff. Both are kept for a single puff, since each start has its own share of the
// clump.
import math { pi, tau }
import ./boxes { Boxes }
import ./clock { Minute }
import ./clumps { Breeze, Clump, Range, Shape }
import ./samples { Source }
import ./spread { first_depth }
import ./thinning
import ./wide { Row, lanes, least, most, rough_inverse_root, zeros }

// What's known of each lane's puffs over some stretch of time, whichever unit they're from.
data Haze {
  least_spread: Row = zeros,  // These two are squares of the growth in width.
  most_spread: Row = zeros,
  lid: Row = zeros,
  leeway: Row = zeros,
  low_share: Row = zeros,
  unbounded_share: Row = zeros,  // This is what the low share would be with no lid.
  least_thinness: Row = zeros,   // This is 1 over the depth.
}

// Sets a lane to the time between two minutes of the quarter.
inline fn Haze.set(edit self, k: Int, shape: Shape, breeze: Breeze, from: F32, to: F32) {
  (near, far) = (from * breeze.stirring, to * breeze.stirring)
  width = breeze.widening.growth(shape.width, shape.traveled, near, far)
  (@least_spread[k], @most_spread[k], @lid[k]) =
    (width.low * width.low, width.high * width.high, shape.lid)

  // An F32 can misplace a center by a few ten-millionths of its travel, while a puff's width keeps
  // up with the square root of that.
  @leeway[k] = ((shape.traveled.high + far).sqrt()).mul_add(1.25e-6, 1.0003)

  depth = breeze.deepening.growth(shape.depth, shape.traveled, near, far)
  first_variance = F32(first_depth * first_depth)
  variance = depth.low.mul_add(depth.low, first_variance)
  thinness = rough_inverse_root(variance)
  @least_thinness[k] = rough_inverse_root(depth.high.mul_add(depth.high, first_variance))
  @unbounded_share[k] = F32(2.0 / tau.sqrt()) * thinness

  // Smoke that stays low is thickest when it's shallow.
  (depths, per_meter) = (shape.lid * thinness, 1.0 / shape.lid)
  is_mixed = depths <= 1.25
  echo = bell(if is_mixed { F32(pi) * per_meter * (variance * thinness) } else { 2.0 * depths })
  echoes = (echo * echo).mul_add(echo * echo, echo).mul_add(2.0, 1.0)
  @low_share[k] = echoes * (if is_mixed { per_meter } else { @unbounded_share[k] })
}

// Returns at least the share that's at the ground, of the smoke that rises. It's never thicker than
// smoke that stays low. Until it's well mixed, its fifth reflection is under a thousandth of its
// third.
inline fn Haze.high_shares(self, rise: F32) -> Row {
  var shares = zeros
  for k in 0..lanes {
    (lid, height) = (@lid[k] * @least_thinness[k], least(rise, @lid[k]) * @least_thinness[k])
    nearer = bell(height) + bell(2.0 * lid - height)
    further = bell(2.0 * lid + height) + bell(4.0 * lid - height)
    reflected = @unbounded_share[k] * further.mul_add(1.001, nearer)
    shares[k] = if lid > 1.25 { least(@low_share[k], reflected) } else { @low_share[k] }
  }

  shares
}

// Returns at least `wide.bell`, and is 0 just past where that is.
inline fn bell(z: F32) -> F32 {
  value = thinning.halved(least(z * z * F32(0.5 / wide.ln_2), 39.0))
  if z > F32(1.001 * wide.bell_reach) { 0.0 } else { value }
}

// `sharpness` is 1 over the variance.
data Bell { peak: F32, sharpness: F32 }

inline fn Bell.steepness(self) -> F32 { @sharpness * boxes.steepness(F32(0.5 / wide.ln_2)) }

// Returns a curve that covers any one of a lane's puffs.
inline fn Haze.cover(self, k: Int, source: Source, high_share: F32) -> Bell {
  first_variance = F32(source.first_width * source.first_width)
  share = F32(1.0 - source.lofted).mul_add(@low_share[k], F32(source.lofted) * high_share)
  peak = F32(source.heavy * (1.0 / tau)) * share * @leeway[k] / (@least_spread[k] + first_variance)
  Bell {
    peak: if share > 0.0 { most(peak, boxes.faintest) } else { 0.0 },
    sharpness: 1.0 / (@most_spread[k] + first_variance),
  }
}

// Returns a curve that covers the average of copies of this one, spread evenly along a line whose
// variance is given. Such a line's moments are all below a bell curve's with the same variance.
inline fn Bell.smeared(self, variance: F32) -> Bell {
  ratio = variance * @sharpness
  Bell { peak: @peak * flattening(ratio), sharpness: ratio.mul_add(-@sharpness, @sharpness) }
}

inline fn flattening(ratio: F32) -> F32 { ratio.mul_add(0.225, -0.5).mul_add(ratio, 1.0) }

fn line_variance(clump: Clump) -> F32 {
  count = F32(clump.end - clump.first)
  (clump.step_east * clump.step_east + clump.step_north * clump.step_north) * (count * count - 1.0)
    / 12.0
}

// Each lane has a minute's peak, whose low 16 bits are the high ones of its steepness. If the wind
// carries the puffs far in a minute, there are several copies of the curve, evenly spaced along it.
pub data Blur { packed: [u32; lanes], copies: u32 }

pub inline fn Blur.peak(self, k: Int) -> F32 { F32.from_bits(@packed[k]) }
pub inline fn Blur.steepness(self, k: Int) -> F32 { F32.from_bits(@packed[k] <<% 16) }

// Keeps just these fractions of its smoke. Each is 0 or a power of 2, so only an exponent changes.
pub inline fn Blur.keep(edit self, fractions: wide.Wide) {
  for k in 0..lanes { @packed[k] = (@peak(k) * F32(fractions[k])).bits() }
}

// This rounds both toward more smoke.
inline fn pack(peak: F32, steepness: F32) -> u32 {
  low = steepness.bits() >> 16
  ((peak.bits() +% 0xffff -% low) & 0xffff_0000) | low
}

// Adds the clump's blur for each unit.
pub simd fn add_blurs(clump: Clump, breeze: Breeze, sources: [Source], edit blurs: List<Blur>) {
  (first, line) = (blurs.size, line_variance(clump))
  blurs.grow_by(sources.size, Blur { packed: [0; lanes], copies: 0 })
  growth = breeze.widening.growth(clump.shape.width, clump.shape.traveled, 0.0, 0.0).low

  // A puff that's wider than a minute's travel is sampled just once, halfway through it. Otherwise
  // its samples are at most a width apart, so each is within 4.3% of its average along the way.
  for (is_once, from, to) in [(true, F32(0.5), F32(0.5)), (false, F32(0), F32(1))] {
    var haze = Haze {}, high_shares = zeros, height = F32(-1)
    for unit, source in sources {
      variance = growth.mul_add(growth, F32(source.first_width * source.first_width))
      if (breeze.stirring * breeze.stirring < 0.9998 * variance) != is_once { continue }
      if height < 0.0 {
        for k in 0..lanes { haze.set(k, clump.shape, breeze, F32(k) + from, F32(k) + to) }
      }

      if height != least(F32(source.rise), clump.shape.lid) {
        height = least(F32(source.rise), clump.shape.lid)
        high_shares = haze.high_shares(height)
      }

      var copies = F32(1), amount = F32(1), way = F32(0)
      if not is_once {
        copies = (breeze.stirring / (F32(clumps.longest_in_widths) * variance.sqrt())).ceil()
        amount = 1.043 / copies
        way = (breeze.east * breeze.east + breeze.north * breeze.north) / (12.0 * copies * copies)
      }

      var packed = [u32(0); lanes]
      for k in 0..lanes {
        curve = haze.cover(k, source, high_shares[k]).smeared(line).smeared(way)
        packed[k] = pack(curve.peak * amount, curve.steepness())
      }

      blurs[first + unit] = Blur { packed, copies: u32(copies.to_int_clamped()) }
    }
  }
}

// Sixteen clumps, with their streaks' boxes. `first` and `end` are counted from the quarter's
// beginning. Part of a clump has its whole blur's width, but `part_gain` times its peak for each
// puff.
pub data Sweeps {
  boxes: Boxes = Boxes.empty(),
  first: Row = zeros,
  end: Row = zeros,
  east: Row = zeros,
  north: Row = zeros,
  step_east: Row = zeros,
  step_north: Row = zeros,
  part_gain: Row = zeros,
}

// No unit's puffs may begin narrower than `first_width`.
pub fn Sweeps.of(group: [Clump], breeze: Breeze, begins: Minute, first_width: F32) -> Sweeps {
  var sweeps = Sweeps {}
  for k, clump in group {
    sweeps.boxes.set(k, clump.sweep(breeze))
    (sweeps.first[k], sweeps.end[k]) = (F32(clump.first - begins), F32(clump.end - begins))
    (sweeps.east[k], sweeps.north[k]) = (clump.east, clump.north)
    (sweeps.step_east[k], sweeps.step_north[k]) = (clump.step_east, clump.step_north)
    growth = breeze.widening.growth(clump.shape.width, clump.shape.traveled, 0.0, 0.0).low
    sweeps.part_gain[k] =
      1.0 / flattening(line_variance(clump) / growth.mul_add(growth, first_width * first_width))
  }

  sweeps
}

// The rest of 16 clumps' streaks, for one unit.
pub data Streaks { steepness: Row, peak: Row }

// Returns the group's streaks for each unit.
pub simd fn streaks(group: [Clump], breeze: Breeze, sources: [Source]) -> List<Streaks> {
  // Each of a shape's numbers gets a row, so that the next loop is vectorized.
  var numbers = [zeros; 8], haze = Haze {}
  for k in 0..lanes {
    clump = group[min(k, group.size - 1)]
    Shape { traveled, width, depth, lid } = clump.shape
    for i, number in [
      traveled.low,
      traveled.high,
      width.low,
      width.high,
      depth.low,
      depth.high,
      lid,
      F32(clump.minutes),
    ] {
      numbers[i][k] = number
    }
  }

  for k in 0..lanes {
    shape = Shape {
      traveled: Range { low: numbers[0][k], high: numbers[1][k] },
      width: Range { low: numbers[2][k], high: numbers[3][k] },
      depth: Range { low: numbers[4][k], high: numbers[5][k] },
      lid: numbers[6][k],
    }

    haze.set(k, shape, breeze, 0.0, numbers[7][k])
  }

  var rows = List<Streaks>()
  rows.reserve(sources.size)
  for source in sources {
    high_shares = haze.high_shares(F32(source.rise))
    var row = Streaks { steepness: zeros, peak: zeros }
    for k in 0..lanes {
      curve = haze.cover(k, source, high_shares[k])
      (row.steepness[k], row.peak[k]) = (curve.steepness(), curve.peak)
    }

    rows.push(row)
  }

  rows
}
