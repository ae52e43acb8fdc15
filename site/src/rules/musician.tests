// How a musician would write a scale out. This shares nothing with the page's own spelling.

// Such as "E½♭", "E½♭4" and "E½♭4 −8¢".
pub data Written { short: Text, numbered: Text, exact: Text }

const letters: List<Text> = ["C", "D", "E", "F", "G", "A", "B"]
const signs: List<Text> = ["♭", "½♭", "", "½♯", "♯"]
const plain_names = "C C½♯ C♯ D½♭ D D½♯ E♭ E½♭ E E½♯ F F½♯ F♯ G½♭ G G½♯ A♭ A½♭ A A½♯ B♭ B½♭ B B½♯"

// Of two that tie, it's the lower.
fn nearest_quarter_tone(pitch: Int) -> Int { (pitch + 24).floor_div(50) * 50 }

fn plain_name(pitch: Int) -> Text {
  plain_names.words().list()[nearest_quarter_tone(pitch).floor_mod(1200) / 50]
}

// The ways to write a pitch with this letter, of which there's at most one.
fn with_letter(pitch: Int, letter: Int) -> List<Written> {
  var found = List<Written>()
  for octave in 2..=6 {
    for i, sign in signs {
      sounds_as = 1200 * (octave - 4) + [0, 200, 400, 500, 700, 900, 1100][letter] + 50 * (i - 2)
      if sounds_as != nearest_quarter_tone(pitch) { continue }
      short = "{letters[letter]}{sign}"
      rest = pitch - sounds_as
      cents = if rest > 0 { " +{rest}¢" } else if rest < 0 { " −{-rest}¢" } else { "" }
      found.push(Written { short, numbered: "{short}{octave}", exact: "{short}{octave}{cents}" })
    }
  }

  found
}

fn plain_letter(pitch: Int) -> Int { "CDEFGAB".find(plain_name(pitch)[0]) else panic("no letter") }

pub fn write_out(pitches: [Int]) -> List<Written> {
  List.filled_by(pitches.size, i => {
    due = (plain_letter(pitches[0]) + i) % 7
    (with_letter(pitches[i], due) + with_letter(pitches[i], plain_letter(pitches[i])))[0]
  })
}
