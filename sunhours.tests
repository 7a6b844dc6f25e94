// Tests the whole library against geometry that can be worked out by hand.

import math { pi }
import ./src/samples { terrain_of }

const size = 21
const middle = size / 2

// The sun for each of the twelve hours' minutes at an equinox, at 28 degrees north.
fn equinox() -> List<Sun> {
  latitude = 28.0.to_radians()
  List.filled_by(720, minute => {
    turned = pi * (F64(minute) + 0.5) / 720.0
    azimuth = turned.cos().atan2(-latitude.sin() * turned.sin())
    altitude = (latitude.cos() * turned.sin()).asin()
    Sun {
      azimuth: hundredths(azimuth).floor_mod(36_000),
      altitude: hundredths(altitude),
      minutes: 1,
    }
  })
}

fn hundredths(radians: F64) -> Int {
  (radians.to_degrees() * 100.0).round().to_int() else panic("it's finite")
}

// Returns the sun on the floor of a V-shaped valley whose walls rise at 45 degrees.
fn floor_minutes(runs_north: Bool, directions: Int) -> Int {
  elevations = List.filled_by(size * size, cell => {
    across = if runs_north { cell % size } else { cell / size }
    i32(1000 * (across - middle).abs())
  })

  horizons = Horizons.new(terrain_of(size, elevations), directions, 0)
  var minutes = List.filled(size * size, u16(0)), uncertain = List.filled(size * size, u8(0))
  fill_sunlight(horizons, equinox(), edit minutes, edit uncertain)
  minutes[middle * size + middle]
}

test "a north-south valley gets no more than its true sun, and nears it with more directions" {
  // The sun is over the walls within atan(cos 28°) = 41.44° of noon, which is 331.5 minutes.
  totals = [8, 32, 64].map(directions => floor_minutes(true, directions))
  expect totals.is_sorted() and 328 <= totals[2] <= 331
}

test "an east-west valley nears its true sun with more directions" {
  // The sun's path leans 28° from upright, so it's over the south wall for all 720 minutes. It
  // skims that wall for hours, which is where taking the higher of two horizons costs most.
  totals = [8, 32, 64, 128].map(directions => floor_minutes(false, directions))
  expect totals.is_sorted() and totals[2] >= 720 * 90 / 100 and totals[3] >= 720 * 95 / 100
}
