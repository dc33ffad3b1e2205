fn grid(count: Int, columns: Int) -> List<Item> {
  List.filled_by(count, i => {
    cell = i * 7919 % count
    Item { east: F32(cell % columns), north: F32(cell / columns), id: u32(i) }
  })
}

test "no item is lost, even if they're all in one line or one place" {
  count = each(0, 1, 16, 17, 257, 5000)
  var items = grid(count, each(1, 50))
  if each(true, false) {
    for edit item in items { (item.east, item.north) = (3.0, 3.0) }
  }

  group(edit items)
  expect items.map(item => Int(item.id)).sorted() == List.filled_by(count, i => i)
}

test "a square grid is grouped into squares" {
  var items = grid(4096, 64)
  group(edit items)
  for run in items.chunks(lanes) {
    expect run.all(
      item => (item.east - run[0].east).abs() + (item.north - run[0].north).abs() <= 6.0
    )
  }
}
