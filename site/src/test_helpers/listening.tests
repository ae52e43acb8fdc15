// A Speaker for tests, which makes no sound. What it was asked for is in the port's `calls`.
import ../sound/speaker { Speaker }

pub data FakeSpeaker { is_present: Bool = true }

pub FakeSpeaker is Speaker {
  fn is_available(self) -> Bool { @is_present }
  fn pluck(self, _hertz: F64, _length: Duration) {}
  fn hold(self, _one_hertz: F64, _other_hertz: F64, _length: Duration) {}
  fn silence(self) {}
}

// This undoes `pitch.hertz` without using it, starting from middle C's frequency.
fn cents(hertz: F64) -> Int {
  (1200.0 * (hertz / 261.6256).log2()).round().to_int() else panic("that's no frequency")
}

pub fn plucked() -> List<Int> { Speaker.pluck.calls.map(call => cents(call.args.hertz)) }

pub fn held() -> List<(Int, Int)> {
  Speaker.hold.calls.map(call => (cents(call.args.one_hertz), cents(call.args.other_hertz)))
}
