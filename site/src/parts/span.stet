import ../rules/keyboard { Keyboard }

// The stretch of pitch that a drawing covers. Every cent in it gets the same amount of room.
pub data Span { low: Int, high: Int }

// How far along the drawing a pitch is, from 0 to 100.
pub fn Span.percent(self, pitch: Int) -> F64 { @share(pitch - @low) }

// The percentage of the drawing that an interval takes up.
pub fn Span.share(self, cents: Int) -> F64 { 100.0 * F64(cents) / F64(@high - @low) }

// The part of a range of pitch that shows.
pub fn Span.clip(self, range: (Int, Int)) -> (Int, Int) {
  (range.0.clamp(@low, @high), range.1.clamp(@low, @high))
}

// The keys that show, and one more at each end, since a white key is wider than its semitone.
pub fn Span.keys(self, keyboard: Keyboard) -> List<Int> {
  first = keyboard.nearest_key(@low) - keyboard.step
  last = keyboard.nearest_key(@high) + keyboard.step
  List.filled_by((last - first) / keyboard.step + 1, i => first + i * keyboard.step)
}

expect Span { low: -50, high: 150 }.percent(0) == 25.0
expect Span { low: -40, high: 160 }.keys(:twelve) == [-100, 0, 100, 200, 300]
