// Finds the minutes in which each point is smoky, for one start.
//
// It goes down the search's tree a quarter of an hour at a time, and leaves a minute behind where a
// node's bound is within the level. A spot that it reaches gets the plain simulation's own sum.
import masks
import parallel
import ./bounds { Nearby }
import ./boxes { Box }
import ./clock { Minute }
import ./places { Limit }
import ./samples { quarter_minutes }
import ./simulation { Scenario }
import ./site { Site }
import ./sky { Sky }
import ./smoke { Smoke }
import ./sums { Sums }
import ./tree { Node, Spot, Tree }
import ./wide { lanes }

// A bit for each minute of a quarter.
type Minutes = u16
const whole_quarter: Minutes = (1 << quarter_minutes) - 1

// Returns, for each of the minutes from the start and then for each point, whether that minute's
// smoke is above the point's level in any wind. Those minutes need a forecast.
pub fn smoky(scenario: Scenario, start: Minute, minutes: Size, notice: Limit) -> List<List<Bool>> {
  (site, tree) = (scenario.site, Tree.new(scenario.site))
  var sky = Sky.new(scenario, start), smoke = Smoke.new()
  sky.cover(scenario, start, start + minutes)
  smoke.begin(sky, start, start + minutes)
  quarters = parallel.filled_by(smoke.parts.size, quarter => {
    var survey = Survey {
      site,
      tree,
      smoke,
      quarter,
      notice,
      doubt: bounds.doubt(site),
      sky,
      boxes: site.views.map(_ => Box.at(0.0, 0.0)),
      found: List.filled(site.points.size, 0),
    }

    survey.visit(tree.root(), whole_quarter)
    survey.found
  })

  List.filled_by(minutes, minute => {
    index = start.floor_mod(quarter_minutes) + minute
    quarters[index / quarter_minutes].map(found => has(found, index % quarter_minutes))
  })
}

inline fn has(minutes: Minutes, minute: Int) -> Bool { ((minutes >> minute) & 1) == 1 }

type Survey {
  site: read Site,
  tree: read Tree,
  smoke: read Smoke,
  quarter: Int,
  notice: Limit,
  doubt: F32,
  sky: Sky,
  sums: Sums = Sums.roomy(),
  nearby: Nearby = Nearby.new(),
  boxes: List<Box>,
  found: List<Minutes>,  // This has each point's smoky minutes so far.
}

// Looks for smoke under the node, in the minutes that the nodes above it couldn't rule out.
fn Survey.visit(edit self, node: Node, wanted: Minutes) {
  if node.level == 0 { return @visit_spot(node, wanted) }
  left = wanted & @in_doubt(node)
  if left == 0 { return }
  for k in 0..@tree.child_count(node) { @visit(node.child(k), left) }
}

fn Survey.visit_spot(edit self, node: Node, wanted: Minutes) {
  // One wind is enough to make a minute smoky.
  spot = @tree.spot(node.index)
  open = wanted & ~@found[spot.point]
  if open == 0 or (open & @in_doubt(node)) == 0 { return }

  level = F32(@site.places[@site.points[spot.point].place].level(@notice))
  sum = @sums.at(@sky, @smoke, @quarter, spot.position(@site), 0.0)
  @found[spot.point] |= masks.bitmask_x16(k => sum.minutes[k] > level)
}

// Returns the minutes whose bound is above the lowest level under the node.
fn Survey.in_doubt(edit self, node: Node) -> Minutes {
  level = wide.least(F32(@notice), 1000.0 / @tree.weight(node))
  negligible = level * 0.05 / F32(@smoke.parts[@quarter].count + 1)
  @tree.load_boxes(node, edit @boxes)
  @nearby.find(@sky, @smoke, @quarter, @boxes, negligible)
  most = @nearby.by_minute(edit @sky, @smoke, @boxes)
  masks.bitmask_x16(k => most[k] * @doubt > level)
}
