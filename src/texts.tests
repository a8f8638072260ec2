// Tabs and line breaks are white space too, but every rule takes them as it does other controls.
type Kind = visible | space | control

table samples(kind: Kind) -> Str {
  :visible => "A~¡Î北🌊"
  :space   => " \u{a0}\u{2003}\u{2028}\u{3000}\u{200b}\u{200c}\u{200d}\u{2060}\u{feff}"
  :control => "\u{0}\t\n\r\u{1b}\u{1f}\u{7f}\u{85}\u{9f}"
}

test "a text is judged by the kinds of its characters, and where they stand" (
  drawn: List<(Kind, u8)>,
) {
  var text = ""
  for (kind, choice) in drawn {
    chars = samples(kind).char_list()
    text.push_char(chars[Int(choice) % chars.size])
  }

  kinds = drawn.map(it => it.0)
  expect is_good_reason(text) == kinds.has(:visible)
  expect is_good_title(text) == (kinds.has(:visible) and not kinds.has(:control))
  expect is_good_plot_name(text)
    == (kinds.first() == some(:visible)
      and kinds.last() == some(:visible)
      and not kinds.has(:control))
}

test "each sample counts as its kind at the start, in the middle and at the end" {
  kind = each(Kind.all)
  for c in samples(kind).chars {
    expect is_good_reason("{c}") == (kind is :visible)
      and is_good_title("{c}") == (kind is :visible)
    expect is_good_plot_name("A{c}B") == (kind is not :control)
    for text in ["{c}A", "A{c}"] {
      expect is_good_reason(text) and is_good_title(text) == (kind is not :control)
      expect is_good_plot_name(text) == (kind is :visible)
    }
  }
}
