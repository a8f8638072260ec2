// Sample data that the tests share.
import ./terms { Terms }

pub fn sample_terms() -> Terms {
  Terms { title: "Outer Bank", closes_at: Moment.epoch() + 1h, reserve: 50, plot_limit: 2 }
}
