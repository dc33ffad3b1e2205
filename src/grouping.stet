// Orders points so that each run of 16, of 256 and so on covers little ground. Any order would give
// the same answers, so this one is rough and quick.
import parallel
import ./wide { lanes, least, most }

pub data Item { east: F32, north: F32, id: u32 }

pub fn group(edit items: [Item]) {
  // The first cut is into enough strips to keep the cores busy.
  var scratch = List<Item>()
  bounds = cut(edit items, edit scratch)
  scratch = []
  parallel.parts(edit items, bounds, (_, edit strip) => {
    var own = List<Item>()
    keep_cutting(edit strip, edit own)
  })
}

fn keep_cutting(edit items: [Item], edit scratch: List<Item>) {
  if items.size <= lanes { return }
  bounds = cut(edit items, edit scratch)
  for i in 1..bounds.size {
    keep_cutting(edit items[bounds[i - 1]..bounds[i]], edit scratch)
  }
}

// Sorts the items along their longer side, and returns where to cut them into strips. Those are
// always between two runs, and about as wide as a square run would be.
fn cut(edit items: [Item], edit scratch: List<Item>) -> List<Int> {
  var run = lanes
  while run * lanes < items.size { run *= lanes }
  runs = items.size.ceil_div(run)
  if runs <= 1 { return [0, items.size] }

  var west = items[0].east, east = west, south = items[0].north, north = south
  for item in items {
    (west, east) = (least(west, item.east), most(east, item.east))
    (south, north) = (least(south, item.north), most(north, item.north))
  }

  (width, height) = (east - west, north - south)
  if height > width {
    sort_roughly(edit items, edit scratch, item => (item.north - south) / height)
  } else {
    sort_roughly(edit items, edit scratch, item => (item.east - west) / width)
  }

  strips =
    (F32(runs) * most(width, height) / least(width, height)).sqrt().round().to_int_clamped(2, runs)
  List.filled_by(strips + 1, i => min(runs * i / strips * run, items.size))
}

const most_buckets = 2048

// This is a counting sort, by a key from 0 to 1. Items in the same bucket keep their order.
inline fn sort_roughly(edit items: [Item], edit scratch: List<Item>, key: fn(Item) -> F32) {
  buckets = min(items.size, most_buckets)
  var starts = List.filled(buckets + 1, u32(0))
  bucket_of = items.map(item => u16((key(item) * F32(buckets)).to_int_clamped(0, buckets - 1)))
  for bucket in bucket_of { starts[bucket + 1] += 1 }
  for i in 1..buckets { starts[i] += starts[i - 1] }
  scratch.clear()
  scratch.extend(items)
  for i, bucket in bucket_of {
    items[starts[bucket]] = scratch[i]
    starts[bucket] += 1
  }
}
