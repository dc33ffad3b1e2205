// Steps the plain plumes past one point, for the tests of the fast code's parts.
import ../clock { Minute }
import ../forecast { Forecast }
import ../geo { Offset }
import ../units { Unit }
import ./doses { Block, Sample, block_size }
import ./plume { Plume }

// Returns the point's smoke in each of the minutes `start..end`. Each unit comes with where the
// point is from it.
pub fn smoke(burn: [(Unit, Offset)], forecast: Forecast, start: Minute, end: Minute) -> List<F32> {
  var plumes = burn.map(((unit, at)) => Plume.new(unit, at.length()))
  blocks = burn.map(((_, at)) => Block.new([at; block_size]))
  List.filled_by(end - start, minute => {
    weather = forecast.at(start + minute) else panic("each minute needs a forecast")
    var total = [[F32(0); block_size]]
    for i, edit plume in plumes {
      var samples = List<Sample>()
      plume.advance(weather, edit samples)
      doses.add(samples, [blocks[i]], edit total)
    }

    total[0][0]
  })
}
