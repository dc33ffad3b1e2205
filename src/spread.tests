type Percent = Int where 0 <= it <= 100
type Thousandths = Int where 1 <= it <= 5000

test "the curves match Briggs's table at 1 km" {
  widths = [209.8, 152.6, 104.9, 76.3, 57.2, 38.1]
  depths = [200.0, 120.0, 73.0, 37.9, 23.1, 12.3]
  for i, stability in Stability.all {
    expect width(stability, 1000.0).is_near(widths[i], 0.05)
    expect depth(stability, 1000.0).is_near(depths[i], 0.05)
  }
}

test "a puff never shrinks, and widens most slowly in class F" (stability: Stability, meters: u16) {
  x = F64(meters)
  expect depth(stability, x + 1.0) > depth(stability, x)
  expect width(stability, x + 1.0) - width(stability, x) >= width(:f, x + 1.0) - width(:f, x)
}

test "the share at the ground is the sum of every reflection" (up: Percent, size: Thousandths) {
  lid = 1000.0
  height = F64(up) * 10.0
  sigma = F64(size)
  var total = 0.0
  for n in -50..=50 {
    z = height + 2.0 * F64(n) * lid
    total += 2.0 * (-z * z / (2.0 * sigma * sigma)).exp() / (tau.sqrt() * sigma)
  }

  expect ground_share(height, sigma, lid).is_near(total, total * 1e-5 + 1e-17)
}

// Smoke that has filled the mixed layer is spread evenly through it.
expect ground_share(0.0, 5000.0, 500.0).is_near(1.0 / 500.0, 1e-12)
