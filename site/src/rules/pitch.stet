// What a pitch is called, and how it sounds.
import ./keyboard { Keyboard, falls_on }

pub const semitone = 100
pub const octave = 1200

const concert_a = 900
const concert_a_hertz = 440.0

// `cents` is how far the letter's white key is above C.
table Letter | text: Str | cents: Int {
  c          | "C"       | 0
  d          | "D"       | 200
  e          | "E"       | 400
  f          | "F"       | 500
  g          | "G"       | 700
  a          | "A"       | 900
  b          | "B"       | 1100
}

// Few fonts have the half-flat and half-sharp signs, so those are written with a fraction.
table Sign   | text: Str | cents: Int {
  flat       | "♭"       | -100
  half_flat  | "½♭"      | -50
  natural    | ""        | 0
  half_sharp | "½♯"      | 50
  sharp      | "♯"       | 100
}

// A pitch, and how it's written. The octave's number follows the letter, and middle C's is 4.
pub type Name { pub readonly pitch: Int, letter: Letter, sign: Sign, octave_number: Int }
  // However it's spelled, a name stands for the nearest quarter tone.
  claim falls_on(:twenty_four, @pitch, stands_for(self))

spec fn stands_for(name: Name) -> Int {
  1200 * (name.octave_number - 4) + name.letter.cents + name.sign.cents
}

// Such as "E½♭".
pub fn Name.short(self) -> Text { "{@letter.text}{@sign.text}" }

// Such as "E½♭4".
pub fn Name.numbered(self) -> Text { "{@short()}{@octave_number}" }

// That with any cents that are left over, such as "E½♭4 −8¢".
pub fn Name.exact(self) -> Text {
  rest = Keyboard.twenty_four.gap(@pitch)
  if rest == 0 { @numbered() } else { "{@numbered()} {signed(rest)}¢" }
}

// It's none if no sign takes that letter as far as the pitch's nearest quarter tone.
fn spelled_with(letter: Letter, pitch: Int) -> Name? {
  spec quarter_tone = Keyboard.twenty_four.nearest_key(pitch)
  claim (result is not none) == can_spell(letter, quarter_tone)
  claim if result is some(name) { name.pitch == pitch and name.letter == letter }

  distance = Keyboard.twenty_four.nearest_key(pitch) - letter.cents
  sign = try Sign.all.first_where(sign => (distance - sign.cents) % octave == 0)
  Name { pitch, letter, sign, octave_number: 4 + (distance - sign.cents) / octave }
}

// In some octave, the letter's white key is within a semitone of the quarter tone.
spec fn can_spell(letter: Letter, quarter_tone: Int) -> Bool {
  (quarter_tone - letter.cents + 100).floor_mod(1200) <= 200
}

// The letter that a quarter tone has by itself, given its cents above C.
table plain_letter(cents: Int) -> Letter {
  0..=100   => :c
  150..=250 => :d
  300..=450 => :e
  500..=600 => :f
  650..=750 => :g
  800..=950 => :a
  else      => :b
}

spec fn is_plain(name: Name) -> Bool {
  name.letter == plain_letter(stands_for(name).floor_mod(1200))
}

fn plain_name(pitch: Int) -> Name {
  claim result.pitch == pitch and is_plain(result)

  letter = plain_letter(Keyboard.twenty_four.nearest_key(pitch).floor_mod(octave))
  spelled_with(letter, pitch) else panic("a sign takes the plain letter to its quarter tone")
}

// Names a scale's notes. The first has its plain name, and the others are due the letters that
// follow it. One that's too far from its letter has its plain name too.
pub fn spell(pitches: [Int]) -> List<Name> {
  require pitches.size > 0
  claim result.size == pitches.size and every i in 0..pitches.size { result[i].pitch == pitches[i] }
  claim is_plain(result[0])
  claim every i in 1..pitches.size {
    due = Letter.all[(Int(result[0].letter) + i) % 7]
    if can_spell(due, stands_for(result[i])) {
      result[i].letter == due
    } else {
      is_plain(result[i])
    }
  }

  first = Int(plain_name(pitches[0]).letter)
  List.filled_by(pitches.size, i => {
    spelled_with(Letter.all[(first + i) % 7], pitches[i]) else plain_name(pitches[i])
  })
}

// The name that one of a scale's pitches has among its `names`.
pub fn name_among(names: [Name], pitch: Int) -> Name {
  claim result.pitch == pitch and names.has(result)

  names.first_where(name => name.pitch == pitch) else panic("that pitch isn't in the scale")
}

// What a key is called, or a note that's in no scale, such as "E½♭".
pub fn note_name(pitch: Int) -> Text { plain_name(pitch).short() }

// That name with its octave's number.
pub fn key_name(pitch: Int) -> Text { plain_name(pitch).numbered() }

pub fn signed(cents: Int) -> Text {
  if cents > 0 { "+{cents}" } else if cents < 0 { "−{-cents}" } else { "0" }
}

pub fn is_black_key(key: Int) -> Bool { key.floor_mod(octave) is 100 | 300 | 600 | 800 | 1000 }

pub fn hertz(pitch: Int) -> F64 {
  concert_a_hertz * 2.0.pow(F64(pitch - concert_a) / F64(octave))
}

// How many times a second two close pitches swell and fade when they sound together.
pub fn beat_rate(one: Int, other: Int) -> F64 { (hertz(one) - hertz(other)).abs() }

// The distance from each pitch to the next.
pub fn intervals(pitches: [Int]) -> List<Int> {
  claim result.size == max(pitches.size - 1, 0)
  claim every i in 0..result.size { pitches[i] + result[i] == pitches[i + 1] }

  List.filled_by(max(pitches.size - 1, 0), i => pitches[i + 1] - pitches[i])
}
