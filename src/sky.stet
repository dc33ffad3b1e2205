// The trails, fresh puffs and clumps that neighboring starts share. It holds just the hours of the
// latest start that it was asked for, since earlier starts are finished.
import ./boxes { Boxes }
import ./clock { Minute }
import ./clumps { Breeze, Clump, Range, Shape }
import ./fresh { Fresh }
import ./plume { Air }
import ./samples { Source, quarter_minutes }
import ./simulation { Scenario }
import ./trail { Trail }
import ./wide { Row, lanes }

pub data Hour {
  puffs: Trail,
  breeze: Breeze,
  fresh: List<Fresh>,
  fresh_ends: List<Size>,  // This has where each unit's table ends.
}

// Sixteen clumps' boxes, and their minutes of release, counted from the quarter's beginning.
pub data Sweeps { boxes: Boxes, first: Row, end: Row }

// The rest of those clumps' streaks, for one puff of one unit.
pub data Strength { falloff: Row, peak: Row }

pub data Quarter {
  begins: Minute,
  clumps: List<Clump>,
  sweeps: List<Sweeps> = [],
  strengths: List<Strength> = [],  // This has a row for each row of sweeps, and then each unit.
}

pub type Sky {
  pub readonly sources: List<Source>,
  pub readonly quarters: Deque<Quarter> = Deque(),
  hours: Deque<Hour> = Deque(),
  radius: F64 = 0.0,
  narrowest: F64 = F64.infinity(),
  widest: F64 = 0.0,
  releases_end: Minute,
}

pub fn Sky.new(scenario: Scenario, last_start: Minute) -> Sky {
  var sky = Sky { sources: [], releases_end: last_start }
  for view in scenario.site.views {
    source = Source.of(view.unit)
    sky.radius = max(sky.radius, view.radius)
    sky.narrowest = min(sky.narrowest, source.first_width)
    sky.widest = max(sky.widest, source.first_width)
    sky.releases_end = max(sky.releases_end, last_start + source.out_after)
    sky.sources.push(source)
  }

  sky
}

// Makes the first quarter the one that has `start`, and adds quarters until there's one for every
// minute before `end`. Starts have to come in order, and those minutes need a forecast.
pub fn Sky.cover(edit self, scenario: Scenario, start: Minute, end: Minute) {
  while @hours.first() is some(hour) and hour.puffs.hour + 60 <= start { @hours.pop_front() }
  while @quarters.first() is some(one) and one.begins + quarter_minutes <= start {
    @quarters.pop_front()
  }

  first_quarter = start - start.floor_mod(quarter_minutes)
  for begins in first_quarter + quarter_minutes * @quarters.size..end by quarter_minutes {
    if not (@hours.last() is some(hour) and begins < hour.puffs.hour + 60) {
      @add_hour(scenario, start, clock.start_of_hour(begins))
    }

    @quarters.push_back(@quarter(begins, start))
  }
}

pub inline fn Sky.hour_of(self, minute: Minute) -> read Hour {
  @hours[(minute - @hours[0].puffs.hour) / 60]
}

fn Sky.add_hour(edit self, scenario: Scenario, start: Minute, begins: Minute) {
  air = Air.of(scenario.forecast.at(begins) else panic("the smoke has been followed"))
  end = min(begins + 60, @releases_end)
  puffs = if @hours.last() is some(last) {
    last.puffs.next(air, start, end)
  } else {
    Trail.new(begins, air, start, end)
  }

  var hour = Hour { puffs, breeze: Breeze.of(air), fresh: [], fresh_ends: [] }
  for source in @sources {
    if begins < @releases_end { fresh.add_table(source, air, @radius, edit hour.fresh) }
    hour.fresh_ends.push(hour.fresh.size)
  }

  @hours.push_back(hour)
}

simd fn Sky.quarter(self, begins: Minute, start: Minute) -> Quarter {
  hour = @hour_of(begins)
  end = min(hour.puffs.hour, @releases_end)
  var quarter = Quarter { begins, clumps: [] }
  if start >= end { return quarter }
  quarter.clumps = clumps.divide(hour.puffs, begins, start, end, @narrowest)
  quarter.clumps.retain(clump => clump.can_reach(hour.breeze, F32(@radius), F32(@widest)))

  for group in quarter.clumps.chunks(lanes) {
    var sweeps = Sweeps { boxes: Boxes.empty(), first: [0.0; lanes], end: [0.0; lanes] }
    var shapes = Shapes.filled(group[0].shape)
    for k, clump in group {
      sweeps.boxes.set(k, clump.sweep(hour.breeze))
      (sweeps.first[k], sweeps.end[k]) = (F32(clump.first - begins), F32(clump.end - begins))
      shapes.set(k, clump.shape)
    }

    quarter.sweeps.push(sweeps)
    for source in @sources {
      var strength = Strength { falloff: [0.0; lanes], peak: [0.0; lanes] }
      for k in 0..lanes {
        bell = shapes.lane(k).cover(hour.breeze, source, 0.0, F32(quarter_minutes))
        (strength.falloff[k], strength.peak[k]) = (bell.falloff(), bell.peak)
      }

      quarter.strengths.push(strength)
    }
  }

  quarter
}

// A shape for each lane, with a row for each of its numbers.
data Shapes { numbers: [Row; 7] }

inline fn Shapes.filled(shape: Shape) -> Shapes {
  var shapes = Shapes { numbers: [[0.0; lanes]; 7] }
  for k in 0..lanes { shapes.set(k, shape) }
  shapes
}

inline fn Shapes.set(edit self, k: Int, shape: Shape) {
  Shape { traveled, width, depth, lid } = shape
  for i, number in [
    traveled.low,
    traveled.high,
    width.low,
    width.high,
    depth.low,
    depth.high,
    lid,
  ] {
    @numbers[i][k] = number
  }
}

inline fn Shapes.lane(self, k: Int) -> Shape {
  Shape {
    traveled: Range { low: @numbers[0][k], high: @numbers[1][k] },
    width: Range { low: @numbers[2][k], high: @numbers[3][k] },
    depth: Range { low: @numbers[4][k], high: @numbers[5][k] },
    lid: @numbers[6][k],
  }
}
