// Where things go on the chart. Positions are in pixels.
import ./periods { Period }
import ./probes { Depth, Moisture }
import ./survey { Layer }

pub const width = 1400.0
pub const margin = 24.0
pub const left = 156.0
pub const right = 1250.0

// The log's bars stand on this line, and the lanes hang below it.
pub const surface = 160.0

const lane_padding = 20.0
const least_lane_height = 84.0
const tallest_trace = 135.0

pub fn x_of(at: Moment, period: Period) -> F64 {
  share = (at - period.from).float_seconds() / (period.until - period.from).float_seconds()
  left + (right - left) * share
}

// One probe's strip of the chart. `middle` is the moisture halfway up, and `scale` is in pixels for
// each point.
pub data Lane { depth: Depth, top: F64, bottom: F64, middle: F64, scale: F64 }

pub fn Lane.center(self) -> F64 { (@top + @bottom) / 2.0 }
pub fn Lane.y(self, moisture: Moisture) -> F64 { @center() - (F64(moisture) - @middle) * @scale }

pub data Layout { period: Period, lanes: List<Lane>, bottom: F64 }

// All lanes share one scale, so that a deep probe's ripple can't look like a flood.
pub fn Layout.new(layers: [Layer], period: Period) -> Layout {
  ranges = layers.map(layer => moisture_range(layer))
  widest = ranges.map(((low, high)) => high - low).max_by(span => span) else 0.0
  scale = tallest_trace / max(widest, 8.0)
  var lanes = List<Lane>(), bottom = surface
  for index, (low, high) in ranges {
    height = max((high - low) * scale + 2.0 * lane_padding, least_lane_height).round()
    depth = layers[index].trace.depth
    lanes.push(Lane {
      depth,
      top: bottom,
      bottom: bottom + height,
      middle: (low + high) / 2.0,
      scale,
    })

    bottom += height
  }

  Layout { period, lanes, bottom }
}

fn moisture_range(layer: Layer) -> (F64, F64) {
  var shown = layer.trace.readings.map(reading => reading.moisture)
  if layer.levels.full is some(level) { shown.push(level.moisture) }
  if layer.levels.thirsty is some(level) { shown.push(level.moisture) }
  (some(low), some(high)) = (shown.min(), shown.max()) else return (0.0, 0.0)
  (F64(low), F64(high))
}
