// Finds the minutes in which each point is smoky, for one start.
//
// It goes down the search's tree a quarter of an hour at a time, and leaves a minute behind where a
// node's bound is within the level. A spot that it reaches gets the plain simulation's exact sum.
import masks
import parallel
import ./bounds { Nearby }
import ./boxes { Box }
import ./clock { Minute }
import ./places { Limit }
import ./samples { quarter_minutes }
import ./scenario { Scenario }
import ./site { Site }
import ./sky { Sky }
import ./smoke { Smoke }
import ./sums { Sums }
import ./tree { Node, Tree }
import ./wide { lanes }

// A bit for each minute of a quarter.
type Minutes = u16
const whole_quarter: Minutes = (1 << quarter_minutes) - 1

// Returns, for each of the minutes from the start and then for each point, whether that minute's
// smoke is above the point's level in any wind. Those minutes need a forecast.
pub fn smoky(scenario: Scenario, start: Minute, minutes: Size, notice: Limit) -> List<List<Bool>> {
  (site, tree) = (scenario.site, Tree.new(scenario.site))
  var sky = Sky.new(scenario, start), smoke = Smoke.new()
  sky.cover(scenario, start, start + minutes)
  smoke.begin(sky, start, start + minutes)
  quarters = parallel.filled_by(smoke.parts.size, quarter => {
    Survey.of(site, tree, copy sky, smoke, quarter, notice).found
  })

  List.filled_by(minutes, minute => {
    index = start.floor_mod(quarter_minutes) + minute
    quarters[index / quarter_minutes].map(found => has(found, index % quarter_minutes))
  })
}

inline fn has(minutes: Minutes, minute: Int) -> Bool { ((minutes >> minute) & 1) == 1 }

type Survey {
  site: read Site,
  tree: read Tree,
  smoke: read Smoke,
  quarter: Int,
  notice: Limit,
  doubt: F32,
  sky: Sky,
  sums: Sums = Sums.roomy(),
  nearby: Nearby = Nearby.new(),
  boxes: List<Box>,
  found: List<Minutes>,  // This has each point's smoky minutes so far.
  cleared: ProofOnly<List<Cleared>> = proof_only([]),
}

// In these minutes, the node's bound or its exact sum was within its level.
data Cleared { node: Node, minutes: Minutes }

spec fn Survey.is_settled(self, spot: Int, minute: Int) -> Bool {
  (any it in @cleared { it.node.has(spot) and has(it.minutes, minute) })
    or any point, found in @found { @tree.point_of(spot) == point and has(found, minute) }
}

spec fn Survey.settles(self, node: Node, minutes: Minutes) -> Bool {
  every spot in 0..@tree.spot_count() {
    every minute in 0..quarter_minutes {
      if node.has(spot) and has(minutes, minute) { @is_settled(spot, minute) }
    }
  }
}

spec fn Survey.keeps_all_of(self, before: Survey) -> Bool {
  every spot in 0..@tree.spot_count() {
    every minute in 0..quarter_minutes {
      if before.is_settled(spot, minute) { @is_settled(spot, minute) }
    }
  }
}

// Surveys one quarter.
fn Survey.of(
  site: Site,
  tree: Tree,
  take sky: Sky,
  smoke: Smoke,
  quarter: Int,
  notice: Limit,
) -> Survey {
  proved require tree.is_of(site)

  // Each point in each wind is smoky or cleared, in each minute. That the bounds are true and the
  // sums are right is only tested.
  claim every point in 0..site.points.size {
    every wind in 0..site.shifts.size {
      any spot in 0..tree.spot_count() {
        tree.is_spot(spot, point, wind)
          and every minute in 0..quarter_minutes { result.is_settled(spot, minute) }
      }
    }
  }

  var survey = Survey {
    site,
    tree,
    smoke,
    quarter,
    notice,
    doubt: bounds.doubt(site),
    sky,
    boxes: site.views.map(_ => Box.at(0.0, 0.0)),
    found: List.filled(site.points.size, 0),
  }

  survey.visit(tree.root(), whole_quarter)
  survey
}

// Looks for smoke under the node, in the minutes that the nodes above it couldn't rule out.
fn Survey.visit(edit self, node: Node, wanted: Minutes) {
  claim @keeps_all_of(old self) and @settles(node, wanted)

  if node.level == 0 { return @visit_spot(node, wanted) }
  left = wanted & @in_doubt(node)
  if left == 0 { return }
  for k in 0..@tree.child_count(node) {
    invariant @keeps_all_of(old self) and @settles(node, wanted & ~left)
    invariant every spot in 0..@tree.spot_count() {
      every minute in 0..quarter_minutes {
        if node.has(spot) and tree.above(spot, node.level - 1) % lanes < k and has(left, minute) {
          @is_settled(spot, minute)
        }
      }
    }

    @visit(node.child(k), left)
  }
}

fn Survey.visit_spot(edit self, node: Node, wanted: Minutes) {
  proved require node.level == 0
  claim @keeps_all_of(old self) and @settles(node, wanted)

  // One wind is enough to make a minute smoky.
  spot = @tree.spot(node.index)
  open = wanted & ~@found[spot.point]
  if open == 0 or (open & @in_doubt(node)) == 0 { return }

  level = F32(@site.places[@site.points[spot.point].place].level(@notice))
  sum = @sums.at(@sky, @smoke, @quarter, spot.position(@site), 0.0)
  above = masks.bitmask_x16(k => sum.minutes[k] > level)
  @found[spot.point] |= above
  @cleared = proof_only(@cleared + [Cleared { node, minutes: ~above }])
}

// A bound may have this much slack. That changes no answer, only how many nodes are visited.
const slack_of_level: F32 = 0.05

// Returns the minutes whose bound is above the lowest level under the node.
fn Survey.in_doubt(edit self, node: Node) -> Minutes {
  claim @keeps_all_of(old self) and @settles(node, ~result)

  level = wide.least(F32(@notice), 1000.0 / @tree.weight(node))
  negligible = level * slack_of_level / F32(@smoke.parts[@quarter].count + 1)
  @tree.load_boxes(node, edit @boxes)
  @nearby.find(@sky, @smoke, @quarter, @boxes, negligible)
  most = @nearby.by_minute(edit @sky, @smoke, @boxes)
  above = masks.bitmask_x16(k => most[k] * @doubt > level)
  @cleared = proof_only(@cleared + [Cleared { node, minutes: ~above }])
  above
}
