import sim
import ./bounds { Nearby }
import ./boxes { Boxes }
import ./burns { any_scenario }
import ./following
import ./plain/probe
import ./sums { Sums }

test "starts that share a sky each get the plain sums, and bounds that are never lower" (gap: u8) {
  scenario = any_scenario()

  // The smoke is compared at the site's first point, in the forecast's own wind.
  burn = scenario.site.views.map(view => (view.unit, view.locate(scenario.site.points[0], 0)))
  point = burn.map(((_, at)) => Box.at(F32(at.east), F32(at.north)))
  var children = point.map(_ => Boxes.empty())
  for unit, box in point { children[unit].set(3, box) }

  first = Sim.below(60)
  last = first + gap % 130
  var sky = Sky.new(scenario, last), smoke = Smoke {}, sums = Sums.new(1), nearby = Nearby.new()
  for start in [first, last] {
    :followed(minutes) = following.follow(scenario, start) else continue
    sky.cover(scenario, start, start + minutes)
    smoke.begin(sky, start, start + minutes)
    negligible = sim.one_of([F32(0), F32(0.01), F32(100)])
    for minute, expected in probe.smoke(burn, scenario.forecast, start, start + minutes) {
      (quarter, k) = ((start % 15 + minute) / 15, (start + minute) % 15)
      rough = sums.at(sky, smoke, quarter, point, negligible)
      expect rough.minutes[k] <= expected * 1.0001 <= (rough.minutes[k] + rough.left_out) * 1.0002
      expect sums.at(sky, smoke, quarter, point, 0.0).minutes[k] == expected

      lowest = expected * 0.9999
      expect smoke.parts[quarter].peaks >= lowest
      nearby.find(sky, smoke, quarter, point, negligible)
      expect nearby.roughly(sky, smoke, children)[3] >= lowest
      expect nearby.by_minute(edit sky, smoke, point)[k] >= lowest
      wanted = u16(1 << k) | u16(Sim.below(1 << 15))
      expect nearby.closely(sky, smoke, wanted, children, minute % 2 == 0)[3] >= lowest
    }
  }
}
