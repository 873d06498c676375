import extra/tui { Run, Style }

pub const plain = Style {}
pub const muted = Style { dim: true }
pub const strong = Style { bold: true }
pub const heading = Style { color: :yellow, bold: true }
const hotkey = Style { color: :cyan, bold: true }
pub const chosen = Style { color: :green, bold: true }
pub const bars = Style { color: :cyan }

pub fn key_hint(key: Str, help: Str, style: Style) -> List<Run> {
  [Run { text: " {key} ", style: hotkey }, Run { text: "{help} ", style }]
}

const eighths: List<Text> = ["", "▏", "▎", "▍", "▌", "▋", "▊", "▉"]

// Draws `value` out of `most` in up to `width` cells. Anything above zero shows.
pub fn bar(value: Int, most: Int, width: Int) -> Text {
  if value == 0 { return "" }
  length = (value * width * 8).ceil_div(most)
  "█".repeat(length / 8) + eighths[length % 8]
}

test bar {
  0, 0, 4    => ""
  1, 1000, 4 => "▏"
  5, 8, 4    => "██▌"
  8, 8, 4    => "████"
}
