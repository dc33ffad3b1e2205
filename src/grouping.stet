// Orders points so that each run of 16, of 256 and so on covers little ground. Any order would give
// the same answers, so this one is rough and quick.
import parallel
import ./wide { lanes, least, most }

pub data Item { east: F32, north: F32, id: u32 }

pub spec fn has_id(items: [Item], id: Int) -> Bool {
  any item in items { item.id == id }
}

pub spec fn has_all(items: [Item], others: [Item]) -> Bool {
  every other in others { has_id(items, other.id) }
}

pub fn group(edit items: [Item]) {
  claim has_all(items, old items)

  // The first cut is into enough strips to keep the cores busy.
  var scratch = List<Item>()
  bounds = cut(edit items, edit scratch)
  scratch = []
  parallel.parts(edit items, bounds, (_, edit strip) => {
    invariant has_all(items, old items)

    var own = List<Item>()
    keep_cutting(edit strip, edit own)
  })
}

fn keep_cutting(edit items: [Item], edit scratch: List<Item>) {
  claim has_all(items, old items)

  if items.size <= lanes { return }
  bounds = cut(edit items, edit scratch)
  for i in 1..bounds.size {
    keep_cutting(edit items[bounds[i - 1]..bounds[i]], edit scratch)
  }
}

// Sorts the items along their longer side, and returns where to cut them into strips. Those are
// always between two runs, and about as wide as a square run would be.
fn cut(edit items: [Item], edit scratch: List<Item>) -> List<Int> {
  claim has_all(items, old items)

  var run = lanes
  while run * lanes < items.size { run *= lanes }
  runs = items.size.ceil_div(run)
  if runs <= 1 { return [0, items.size] }

  var west = items[0].east, east = west, south = items[0].north, north = south
  for item in items {
    (west, east) = (least(west, item.east), most(east, item.east))
    (south, north) = (least(south, item.north), most(north, item.north))
  }

  (width, height) = (east - west, north - south)
  if height > width {
    sort_roughly(edit items, edit scratch, item => (item.north - south) / height)
  } else {
    sort_roughly(edit items, edit scratch, item => (item.east - west) / width)
  }

  strips =
    (F32(runs) * most(width, height) / least(width, height)).sqrt().round().to_int_clamped(2, runs)
  List.filled_by(strips + 1, i => min(runs * i / strips * run, items.size))
}

const most_buckets = 2048

// This is a counting sort, by a key from 0 to 1. Items in the same bucket keep their order.
inline fn sort_roughly(edit items: [Item], edit scratch: List<Item>, key: fn(Item) -> F32) {
  claim has_all(items, old items)

  buckets = min(items.size, most_buckets)
  var starts = List.filled(buckets + 1, u32(0))
  bucket_of = items.map(item => u16((key(item) * F32(buckets)).to_int_clamped(0, buckets - 1)))
  for i, bucket in bucket_of {
    invariant starts[0] == 0
    invariant every b in 1..buckets + 1 { starts[b] == count_in(bucket_of, b - 1, i) }

    starts[bucket + 1] += 1
  }

  for i in 1..buckets {
    invariant every b in 0..i { starts[b] == count_below(bucket_of, b) }
    invariant every b in i..buckets { starts[b] == count_in(bucket_of, b - 1, items.size) }

    starts[i] += starts[i - 1]
  }

  scratch.clear()
  scratch.extend(items)
  for i, bucket in bucket_of {
    invariant every b in 0..buckets {
      starts[b] == count_below(bucket_of, b) + count_in(bucket_of, b, i)
    }

    invariant every j in 0..i {
      0 <= slot(bucket_of, j) < items.size and items[slot(bucket_of, j)].id == scratch[j].id
    }

    prove every j in 0..i { slot(bucket_of, j) != slot(bucket_of, i) } by {
      slots_differ(bucket_of, j, i)
    }

    items[starts[bucket]] = scratch[i]
    starts[bucket] += 1
  }
}

spec fn count_below(bucket_of: [u16], bucket: Int) -> Int { bucket_of.count(b => b < bucket) }

// How many of the items before `end` are in this bucket?
spec fn count_in(bucket_of: [u16], bucket: Int, end: Int) -> Int {
  require 0 <= end <= bucket_of.size

  bucket_of[..end].count(b => b == bucket)
}

// This is where the sort puts an item.
spec fn slot(bucket_of: [u16], i: Int) -> Int {
  require 0 <= i < bucket_of.size

  count_below(bucket_of, bucket_of[i]) + count_in(bucket_of, bucket_of[i], i)
}

proof fn buckets_adjoin(bucket_of: [u16], bucket: Int) {
  claim count_below(bucket_of, bucket + 1)
    == count_below(bucket_of, bucket) + count_in(bucket_of, bucket, bucket_of.size)
}

proof fn slots_differ(bucket_of: [u16], j: Int, i: Int) {
  require 0 <= j < i < bucket_of.size
  claim slot(bucket_of, j) != slot(bucket_of, i)

  // In one bucket the earlier item comes first, and two buckets' slots don't overlap.
  (first, second) = (bucket_of[j], bucket_of[i])
  buckets_adjoin(bucket_of, first)
  prove count_in(bucket_of, first, j) < count_in(bucket_of, first, i)
  prove if second < first {
    count_below(bucket_of, second + 1) <= count_below(bucket_of, first)
  }
}
