// The wording that several views share.
import ./rules/maqam { Maqam }
import ./rules/pitch { key_name }
import ./rules/retuning { Change }
import ./rules/runs { Run }

// Such as "42 cents".
pub fn cents(count: Int) -> Text { count.with_noun("cent", "cents") }

// Such as "A4, B4 and C5".
pub fn key_list(keys: [Int]) -> Text {
  names = keys.map(key_name)
  last = names.size - 1
  if last == 0 { names[0] } else { "{names[..last].join(", ")} and {names[last]}" }
}

expect key_list([900, 1100, 1200]) == "A4, B4 and C5"

// Such as "up 42 cents".
pub fn turn(change: Change) -> Text {
  gap = change.pitch - change.key
  direction = if gap > 0 { "up" } else { "down" }
  "{direction} {cents(gap.abs())}"
}

// Such as "Rast + Hijaz (Maqam Suznak)".
pub fn scale_label(pairing: Maqam) -> Text {
  groups = "{pairing.lower.label} + {pairing.upper.label}"
  if pairing.name() is some(name) { "{groups} (Maqam {name})" } else { groups }
}

// Such as "Setup 2, for pieces 3 to 5".
pub fn setup_heading(number: Int, run: Run) -> Text {
  pieces = match run.end - run.first {
    1 => "piece {run.end}"
    2 => "pieces {run.first + 1} and {run.end}"
    else => "pieces {run.first + 1} to {run.end}"
  }

  "Setup {number}, for {pieces}"
}
