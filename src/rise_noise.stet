// Measures the noise that a rise has to stand clear of, and sets a probe's least rise from it.
//
// level_noise.stet has to give a different answer. A level is judged by the noise around its own
// nights, and rounding can fake one even where the readings stand still. A least rise holds for the
// whole record, so it goes by the noisiest week. It only counts flicker that really happened, since
// a probe that moves in clean steps makes no false rise, and mustn't have its real ones ignored.
import ./bends { Bend }
import ./probes { Points, Probe, Reading, coarsest_rounding }
import ./rises { LeastRise, MinRise }

const week = 168h

// A week that's mostly a gap borrows from the next, until it has this many readings to go by.
const fewest_readings = 48

// Flicker is told from water by comparing this many readings in a row.
const batch_size = 24

// A watering or a glitch turns the readings up and down too, but less often than this in a batch.
const fewest_turns = 5

pub fn least_rise(probe: Probe, min_rise: MinRise) -> LeastRise {
  claim result >= min_rise

  least_rise_above(in_noisiest_week(probe.readings), min_rise)
}

fn least_rise_above(noise: F64, min_rise: MinRise) -> LeastRise {
  claim result == min_rise or (result > min_rise and result.units % 50 == 0)

  clear = Points.from_float(5.0 * noise, :ceiling) else panic("readings are finite")
  if clear > min_rise { Points.units(clear.units.round_up(50)) } else { min_rise }
}

// Returns a reading's standard deviation in points. Any seven days in a row are a week.
fn in_noisiest_week(readings: [Reading]) -> F64 {
  if readings.size < 3 { return 0.0 }
  inner = readings[1..readings.size - 1]
  squares = squared_bends(readings)
  var worst = 0.0, total = 0, end = 0
  for first, reading in inner {
    previous_end = end
    while end < inner.size
        and (inner[end].at - reading.at < week or end - first < fewest_readings) {
      total += squares[end]
      end += 1
    }

    // With no new reading, this is only the tail of the week before.
    if end > previous_end { worst = max(worst, F64(total) / F64(end - first)) }
    total -= squares[first]
  }

  // Noise gives a bend 6 times the variance of a reading.
  (worst / 6.0).sqrt() / 100.0
}

// Returns the square of the flicker's bend at each reading but the first and the last. A jump that
// stands out from the flicker around it is water or a glitch, and counts as a usual bend.
fn squared_bends(readings: [Reading]) -> List<Int> {
  all = List.filled_by(readings.size - 2, index => Bend.at(readings, index + 1))
  batches = all.chunks(batch_size).map(batch => flicker_in(batch))
  var squares = List<Int>()
  for index, own in batches {
    // Noise can start or stop in the middle of a batch, so its neighbors have a say too.
    nearby = batches[max(index - 1, 0)..].first_items(if index == 0 { 2 } else { 3 })
    limit = nearby.map(batch => batch.largest_jump).max() else panic("that includes its own")
    for bend in all[index * batch_size..].first_items(batch_size) {
      size = if bend.jump() <= limit { bend.size() } else { own.usual_bend }
      squares.push(size * size)
    }
  }

  squares
}

// The bend that a batch's flicker usually makes, and the largest jump that it could.
data Flicker { usual_bend: Int, largest_jump: Int }

fn flicker_in(batch: [Bend]) -> Flicker {
  sizes = batch.map(bend => bend.size()).sorted()
  flickers = batch.count(bend => bend.is_turn()) >= fewest_turns
  median = if flickers { sizes[(sizes.size - 1) / 2] } else { 0 }

  // A logger that rounds can stand still for hours, between one-reading blips to its next value.
  blips = batch.filter(bend => bend.out == -bend.into and bend.jump() <= coarsest_rounding)
  blip = blips.map(bend => bend.jump()).max() else 0

  // In normal noise, the median bend is 1.65 deviations, and two thirds of the root mean square.
  Flicker { usual_bend: median * 3 / 2, largest_jump: max(3 * median, blip) }
}
