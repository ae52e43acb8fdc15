// What's said under a list of keys to retune.
import ../rules/cautions { Caution }
import ../rules/pitch { key_name }

pub view Warnings(cautions: List<Caution>) {
  for warning in cautions.flat_map(sentences) {
    <p class="caution">{warning}</p>
  }
}

fn sentences(caution: Caution) -> List<Text> {
  key = key_name(caution.key)
  var said = List<Text>()
  if caution.is_turned_far { said.push("Your instrument may not turn {key} this far.") }
  for (way, others) in [("higher", caution.higher_than), ("lower", caution.lower_than)] {
    if not others.is_empty() { said.push("{key} will sound {way} than {in_words(others)}.") }
  }

  said
}

// Such as "A4, B4 and C5".
pub fn in_words(keys: [Int]) -> Text {
  names = keys.map(key_name)
  last = names.size - 1
  if last == 0 { names[0] } else { "{names[..last].join(", ")} and {names[last]}" }
}

expect in_words([900, 1100, 1200]) == "A4, B4 and C5"
