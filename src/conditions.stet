// What a developer can take on.
import ./wind { max_plots }

pub type PlotCount = Int where 1 <= it <= max_plots

// The conditions on a bid as a whole.
pub data Conditions { max_plots: PlotCount? = none }
