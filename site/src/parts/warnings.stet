// What's said under a list of keys to retune.
import ../rules/cautions { Caution }
import ../rules/pitch { key_name }
import ../words

pub view Warnings(cautions: List<Caution>) {
  for warning in cautions.flat_map(sentences) {
    <p class="caution">{warning}</p>
  }
}

fn sentences(caution: Caution) -> List<Text> {
  key = key_name(caution.key)
  var said = List<Text>()
  if caution.is_turned_far { said.push("Your instrument may not turn {key} this far.") }
  for (way, others) in [("higher", caution.higher_than), ("lower", caution.lower_than)] {
    if not others.is_empty() {
      said.push("{key} will sound {way} than {words.key_list(others)}.")
    }
  }

  said
}
