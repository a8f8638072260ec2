// The texts that the agency publishes, none of which can be corrected later.
//
// Each has two types. The one that's saved is loose on purpose: earlier releases accepted all that
// it allows, so tightening it would stop their data from opening. A new text has to fit the
// stricter `New` type too, so that's where a new restriction goes.
import error
import unicode
import ./terms { Terms }

// These are loose, so that old data opens.
pub type Title = Text where 1 <= it.size <= 200
pub type PlotName = Text where 1 <= it.size <= 80

pub type Reason = Text
  where 1 <= it.size <= 500 and not it.is_blank(), "must be 1 to 500 bytes, and not all white space"

type NewTitle = Title where is_good_title(it)
type NewPlotName = PlotName where is_good_plot_name(it)

pub type NewReason = Reason
  where is_good_reason(it), "must have more than white space and control characters"

// Fails with 400 unless these terms' texts fit the `New` types. A reason is tested as its request
// is read, but these can't be, since `Terms` is the type that's saved.
pub fn check_new(terms: Terms) {
  error.check(
    NewTitle.of(terms.title) is not none,
    "the title can't be all white space, or have a control character",
  )
  error.check(
    terms.site.plots.all(plot => NewPlotName.of(plot.name) is not none),
    "a plot's name can't begin or end with white space, or have a control character",
  )
}

pub fn is_good_title(text: Str) -> Bool { not text.is_blank() and not text.chars.any(is_control) }

pub fn is_good_plot_name(text: Str) -> Bool {
  is_good_title(text) and unicode.trim_where(text, is_white_space) == text
}

pub fn is_good_reason(text: Str) -> Bool {
  text.chars.any(c => not is_white_space(c) and not is_control(c))
}

fn is_control(c: Char) -> Bool { unicode.category(c) is :control }

// Unlike `Char.is_space`, this counts zero-width spaces.
fn is_white_space(c: Char) -> Bool { "{c}".is_blank() }
