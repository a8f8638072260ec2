// Which texts can be published, since none can be corrected later. The saved types allow more, so
// that older auctions still open.
import unicode

fn is_control(c: Char) -> Bool { unicode.category(c) is :control }

// Unlike `Char.is_space`, this counts zero-width spaces.
fn is_white_space(c: Char) -> Bool { "{c}".is_blank() }

pub fn is_good_reason(text: Str) -> Bool {
  text.chars.any(c => not is_white_space(c) and not is_control(c))
}

pub fn is_good_title(text: Str) -> Bool { not text.is_blank() and not text.chars.any(is_control) }

pub fn is_good_plot_name(text: Str) -> Bool {
  is_good_title(text) and unicode.trim_where(text, is_white_space) == text
}
