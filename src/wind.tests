import math { pi }
import ./samples { row_of_three }

const uneven = Rose { n: 1, ne: 2, e: 3, se: 4, s: 5, sw: 6, w: 7, nw: 72 }

test "a bearing gets the wind of the nearest compass point" (east: Coordinate, north: Coordinate) {
  if (east, north) == (0, 0) { return }
  clockwise: List<Percent> = [1, 2, 3, 4, 5, 6, 7, 72]
  point = (F64(east).atan2(F64(north)) / (pi / 4)).round().to_int() else panic("an angle is small")
  expect uneven.share_from(east, north) == clockwise[point.floor_mod(8)]
}

test "north turns to northeast at 22.5 degrees" {
  expect uneven.share_from(414_213, 1_000_000) == uneven.n
  expect uneven.share_from(414_214, 1_000_000) == uneven.ne
}

test "a west wind shadows the plots to the east, and the nearest most" {
  expect row_of_three().shadows() == [
    Shadow { plot: "middle", upwind_plot: "west", lost_percent: 12 },
    Shadow { plot: "east", upwind_plot: "west", lost_percent: 4 },
    Shadow { plot: "east", upwind_plot: "middle", lost_percent: 12 },
  ]
}

test "a loss goes by how often the wind blows that way, and ends at the wake's reach" {
  site = Site { ..row_of_three(), wind_from: uneven }
  plot = Plot { name: "plot", east: 0, north: 0 }

  // This is 72% of 20% of 1,086 / 2,500, which is 6.255%.
  expect site.loss(plot, Plot { name: "farm", east: -1_000, north: 1_000 }) == 6.25
  expect site.loss(plot, Plot { name: "farm", east: -1_500, north: 2_000 }) == 0
  expect site.loss(plot, Plot { name: "farm", east: -max_meters, north: max_meters }) == 0
}

test "losses add up, to at most all of the wind" {
  var site = row_of_three()
  expect site.total_loss(site.plots[2], site.plots) == 16
  expect site.total_loss(site.plots[2], []) == 0

  site.wake = Wake { loss_percent: 100, reach: 10_000 }
  expect site.total_loss(site.plots[2], site.plots) == 100
}
