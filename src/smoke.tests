import sim
import ./bounds { Nearby }
import ./boxes { Boxes }
import ./burns { any_scenario }
import ./following
import ./plain/doses
import ./plain/layout
import ./plain/plume { Plume }
import ./scenario { Scenario }
import ./sums { Sums }

// Returns each minute's smoke at the site's first point, in the forecast's own wind.
fn plain_minutes(scenario: Scenario, start: Minute, end: Minute) -> List<F32> {
  blocks = scenario.site.views.map(view => layout.blocks(scenario.site, view))
  var plumes = scenario.site.views.map(view => Plume.new(view.unit, view.radius))
  List.filled_by(end - start, minute => {
    var smoke = [[F32(0); doses.block_size]]
    for i in 0..plumes.size {
      var added = List<doses.Sample>()
      plumes[i].advance(
        scenario.forecast.at(start + minute) else panic("it was followed"),
        edit added,
      )
      doses.add(added, blocks[i][..1], edit smoke)
    }

    smoke[0][0]
  })
}

fn first_point(scenario: Scenario) -> List<Box> {
  scenario.site.views.map(view => {
    at = view.locate(scenario.site.points[0], 0)
    Box.at(F32(at.east), F32(at.north))
  })
}

test "starts that share a sky each get the plain sums, and bounds that are never lower" (gap: u8) {
  scenario = any_scenario()
  point = first_point(scenario)
  var children = point.map(_ => Boxes.empty())
  for unit, box in point { children[unit].set(3, box) }

  first = Sim.below(60)
  last = first + gap % 130
  var sky = Sky.new(scenario, last), smoke = Smoke {}, sums = Sums.new(1), nearby = Nearby.new()
  for start in [first, last] {
    :followed(minutes) = following.follow(scenario, start) else continue
    sky.cover(scenario, start, start + minutes)
    smoke.begin(sky, start, start + minutes)
    negligible = sim.one_of([F32(0), F32(0.01), F32(100)])
    for minute, expected in plain_minutes(scenario, start, start + minutes) {
      (quarter, k) = ((start % 15 + minute) / 15, (start + minute) % 15)
      rough = sums.at(sky, smoke, quarter, point, negligible)
      expect rough.minutes[k] <= expected * 1.0001 <= (rough.minutes[k] + rough.left_out) * 1.0002
      expect sums.at(sky, smoke, quarter, point, 0.0).minutes[k] == expected

      lowest = expected * 0.9999
      expect smoke.parts[quarter].peaks >= lowest
      nearby.find(sky, smoke, quarter, point, negligible)
      expect nearby.roughly(sky, smoke, children)[3] >= lowest
      expect nearby.by_minute(edit sky, smoke, point)[k] >= lowest
      wanted = u16(1 << k) | u16(Sim.below(1 << 15))
      expect nearby.closely(sky, smoke, wanted, children, minute % 2 == 0)[3] >= lowest
    }
  }
}
