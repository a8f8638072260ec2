// Lemmas for the claims in layouts.stet.
part of layouts

spec fn are_lots_of(lots: [Frozen<Lot>], plots: [Plot]) -> Bool {
  lots.size == plots.size and every at, lot in lots { lot.plot == plots[at] and lot.position == at }
}

spec fn farms_in(layout: Size, lots: [Frozen<Lot>]) -> [Plot] {
  lots.filter(lot => has_farm(layout, lot.position)).map(lot => lot.plot)
}

proof fn layout_picks_farms(layout: Size, lots: [Frozen<Lot>], plots: [Plot], farms: [Plot]) {
  require are_lots_of(lots, plots)
  require every lot in lots { has_farm(layout, lot.position) == farms.has(lot.plot) }
  claim farms_in(layout, lots) == plots.filter(plot => farms.has(plot))

  if lots.size > 0 {
    layout_picks_farms(layout, lots[..lots.size - 1], plots[..plots.size - 1], farms)
  }
}

proof fn layout_is_in_map_order(layout: Size, lots: [Frozen<Lot>], plots: [Plot]) {
  require are_lots_of(lots, plots), are_apart(lots), lots.size <= max_plots
  claim are_in_map_order(farms_in(layout, lots), plots)

  layout_picks_farms(layout, lots, plots, farms_in(layout, lots))
}
