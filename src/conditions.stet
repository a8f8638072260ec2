// What a developer can take on.
import ./texts { PlotName }
import ./wind { max_map_size }

pub type PlotCount = Int where 1 <= it <= max_map_size

// Plots of which the developer wins at most one.
pub type Group = List<PlotName> where 2 <= it.size <= max_map_size, "must name 2 to 16 plots"

// A bid has too few offers for more groups than this. Testing that first keeps a long list cheap.
pub type Groups = List<Group>
  where it.size <= max_map_size / 2 and name_each_plot_once(it),
    "must be at most 8 groups, with no plot named twice"

fn name_each_plot_once(groups: [Group]) -> Bool {
  every i, group in groups {
    every at, name in group {
      not group[..at].has(name) and every j in 0..i { not groups[j].has(name) }
    }
  }
}

// The conditions on a bid as a whole. An offer has its own `max_lost_percent`.
pub data Conditions { max_plots: PlotCount? = none, one_of: Groups = [] }
