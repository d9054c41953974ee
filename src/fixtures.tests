// A simple farm and suns, whose angles can be worked out by hand.
import ./commands { Command }
import ./rows { Layout }
import ./stops { Stops }
import ./sun

pub const flat = Layout {
  azimuth: 180.0,
  slope_along: 0.0,
  slope_across: 0,
  spacing: 4.0,
  width: 2.0,
}

pub const stops_at_60 = Stops { low: -60, high: 60 }

pub fn east(elevation: sun.Degrees) -> sun.Position { sun.Position { azimuth: 90, elevation } }
pub fn west(elevation: sun.Degrees) -> sun.Position { sun.Position { azimuth: 270, elevation } }

pub fn summary(chosen: Command) -> Text { "{chosen.angle} {chosen.mark.name} {chosen.state.name}" }
