// Makes up layouts, stops, drives and suns, for tests.
import random { Rng }
import ./drive { Drive }
import ./rows { Hundredths, Layout }
import ./stops { Stops }
import ./sun

type Tenths = Int where -899 <= it <= 899
type AcrossUnits = Int where -8999 <= it <= 8999
type Percent = Int where 1 <= it <= 99
type Bearing = Int where 0 <= it <= 360

// Plain values from which a test makes a Layout, so that every one that's generated is valid.
pub data Farm { azimuth: Bearing, along: Tenths, across: AcrossUnits, cover: Percent }

pub fn Farm.layout(self) -> Layout {
  Layout {
    azimuth: F64(@azimuth),
    slope_along: F64(@along) / 10.0,
    slope_across: Hundredths.units(@across),
    spacing: 5.0,
    width: 5.0 * F64(@cover) / 100.0,
  }
}

// Generated values lean toward small and round numbers, where there's little to backtrack for.
// These are drawn evenly instead. Half have the slopes and stops of a real farm.
pub fn random_layout(edit rng: Rng) -> Layout {
  steepest = if rng.below(2) == 0 { 1500 } else { 8999 }
  spacing = 10.0.pow(4.0 * rng.float() - 1.0)
  Layout {
    azimuth: 360.0 * rng.float(),
    slope_along: F64(steepest) / 100.0 * (2.0 * rng.float() - 1.0),
    slope_across: Hundredths.units(rng.below(2 * steepest + 1) - steepest),
    spacing,
    width: spacing * (0.01 + 0.989 * rng.float()),
  }
}

pub fn random_stops(edit rng: Rng) -> Stops {
  one = Hundredths.units(rng.below(18_001) - 9000)
  other = Hundredths.units(rng.below(18_001) - 9000)
  if rng.below(2) == 0 { return Stops { low: -one.abs(), high: other.abs() } }
  Stops { low: min(one, other), high: max(one, other) }
}

// Its stops let it lie parallel to each of its gaps, as a survey's have to.
pub fn random_drive(edit rng: Rng) -> Drive {
  first = random_layout(edit rng)
  var gaps: List<Layout> = [first], stops = random_stops(edit rng)
  for _ in 0..rng.below(6) {
    other = random_layout(edit rng)
    spacing = first.width * other.spacing / other.width
    gaps.push(Layout { ..first, slope_across: other.slope_across, spacing })
  }

  for gap in gaps {
    stops = Stops { low: min(stops.low, gap.slope_across), high: max(stops.high, gap.slope_across) }
  }

  Drive { name: "A", stops, gaps }
}

pub fn random_daytime_sun(edit rng: Rng) -> sun.Position {
  highest = if rng.below(2) == 0 { 20_000 } else { 90_000 }
  sun.Position {
    azimuth: sun.Degrees.units(rng.below(360_000)),
    elevation: sun.Degrees.units(rng.below(highest + 1)),
  }
}

// Returns suns from all around the sky. Most of them are low, where the shadows are long.
pub fn daytime_suns() -> List<sun.Position> {
  var suns = List<sun.Position>()
  for elevation in [0, 1, 730, 2_500, 6_100, 11_000, 19_300, 33_000, 58_000, 90_000] {
    for azimuth in 1_234..360_000 by 23_456 {
      suns.push(sun.Position {
        azimuth: sun.Degrees.units(azimuth),
        elevation: sun.Degrees.units(elevation),
      })
    }
  }

  suns
}
