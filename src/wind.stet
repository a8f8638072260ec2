// The map of plots, and how much wind a farm on one plot takes from another.
import json { Json }
import ./texts { PlotName }

// A `Percentage` has no bounds, and is for arithmetic, since losses can add up to over 100. A
// `Percent` is one that's known to be from 0 to 100.
pub type Percentage = Decimal(2)
pub type Percent = Percentage where 0 <= it <= 100

// The most plots on a map. Closing compares every layout, so each extra one would double its work.
pub const max_map_size = 16

const max_meters = 10_000_000  // Enough for UTM coordinates.

pub type Coordinate = Int where -max_meters <= it <= max_meters
pub type Reach = Int where 1 <= it <= max_meters

// The position is that of the plot's center, in meters from any fixed point.
pub data Plot { name: PlotName, east: Coordinate, north: Coordinate }

// The share of the time that the wind blows from each direction.
pub data Rose {
  n: Percent = 0,
  ne: Percent = 0,
  e: Percent = 0,
  se: Percent = 0,
  s: Percent = 0,
  sw: Percent = 0,
  w: Percent = 0,
  nw: Percent = 0,
} where n + ne + e + se + s + sw + w + nw == 100, "must add up to 100"

// A farm takes `loss_percent` of the wind just behind it, fading evenly to nothing at `reach`
// meters.
pub data Wake { loss_percent: Percent, reach: Reach }

pub type Plots = List<Plot>
  where 1 <= it.size <= max_map_size and are_distinct(it),
    "must be 1 to 16 plots, each with its own name and position"

pub data Site { plots: Plots, wind_from: Rose, wake: Wake }
pub Site is Json

fn are_distinct(plots: [Plot]) -> Bool {
  every i in 0..plots.size {
    every j in 0..i { plots[i].differs_from(plots[j]) }
  }
}

fn Plot.differs_from(self, other: Plot) -> Bool {
  @name != other.name and (@east, @north) != (other.east, other.north)
}

// The compass points, each with a step in its direction. Only claims use them.
pub table Point | east: Int | north: Int {
  n             | 0         | 1
  ne            | 1         | 1
  e             | 1         | 0
  se            | 1         | -1
  s             | 0         | -1
  sw            | -1        | -1
  w             | -1        | 0
  nw            | -1        | 1
}

// This is positive if the offset leads toward this point, and negative if it leads away.
spec fn Point.along(self, east: Int, north: Int) -> Int { east * @east + north * @north }

// The offset's bearing is within 22.5° of this point: across / along <= tan 22.5° = √2 - 1.
spec fn Point.is_nearest_to(self, east: Int, north: Int) -> Bool {
  (along, across) = (@along(east, north), (east * @north - north * @east).abs())
  along > 0 and (along + across) * (along + across) <= 2 * along * along
}

spec fn Rose.share(self, point: Point) -> Percent {
  match point {
    :n => @n
    :ne => @ne
    :e => @e
    :se => @se
    :s => @s
    :sw => @sw
    :w => @w
    :nw => @nw
  }
}

// Returns how often the wind blows from the compass point that's nearest to this bearing.
fn Rose.share_from(self, east: Int, north: Int) -> Percent {
  claim if (east, north) != (0, 0) {
    any point: Point { point.is_nearest_to(east, north) and result == @share(point) }
  }

  // A bearing is within 22.5° of an axis if short / long < tan 22.5°, which is √2 - 1. That's
  // irrational, so no bearing is ever halfway between two points.
  (short, long) = (min(east.abs(), north.abs()), max(east.abs(), north.abs()))
  is_diagonal = (short + long) * (short + long) > 2 * long * long

  if is_diagonal and north > 0 {
    if east > 0 { @ne } else { @nw }
  } else if is_diagonal {
    if east > 0 { @se } else { @sw }
  } else if long == north.abs() {
    if north > 0 { @n } else { @s }
  } else {
    if east > 0 { @e } else { @w }
  }
}

// Returns the share of all its wind that `plot` loses to a farm on `farm`, rounded down.
pub fn Site.loss(self, plot: Plot, farm: Plot) -> Percent {
  claim never panics
  claim result <= @wake.loss_percent
  claim if plot == farm { result == 0 }

  // This is the published rule.
  spec to_east = farm.east - plot.east
  spec to_north = farm.north - plot.north
  spec reach_left = max(@wake.reach - (to_east * to_east + to_north * to_north).isqrt(), 0)
  claim if (to_east, to_north) != (0, 0) {
    any point: Point {
      point.is_nearest_to(to_east, to_north)
        and result.units
          == @wind_from.share(point).units * @wake.loss_percent.units * reach_left
            / (@wake.reach * 10_000)
    }
  }

  // A farm that's never upwind of the plot takes nothing from it.
  claim if result > 0 {
    any point: Point {
      @wind_from.share(point) > 0 and point.along(to_east, to_north) > 0
    }
  }

  (east, north) = (farm.east - plot.east, farm.north - plot.north)
  distance = (east * east + north * north).isqrt()
  if distance == 0 or distance >= @wake.reach { return 0 }

  at_full_strength = @wind_from.share_from(east, north).units * @wake.loss_percent.units
  faded = at_full_strength * (@wake.reach - distance) / @wake.reach
  Percentage.units(faded / Percentage(100).units)
}

// Returns the share of its wind that `plot` loses to all of these farms. It can't lose more than
// all of it.
pub fn Site.total_loss(self, plot: Plot, farms: [Plot]) -> Percent {
  claim result.units == min(farms.sum(farm => @loss(plot, farm).units), 10_000)

  min(Percentage.units(farms.sum(farm => @loss(plot, farm).units)), 100)
}

pub data Shadow is Json { plot: PlotName, upwind_plot: PlotName, lost_percent: Percent }

// Lists each pair of plots in which a farm on one would take wind from the other.
pub fn Site.shadows(self) -> List<Shadow> {
  var shadows = List<Shadow>()
  for plot in @plots {
    for farm in @plots {
      lost_percent = @loss(plot, farm)
      if lost_percent > 0 {
        shadows.push(Shadow { plot: plot.name, upwind_plot: farm.name, lost_percent })
      }
    }
  }

  shadows
}
