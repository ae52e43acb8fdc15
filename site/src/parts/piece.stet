// One of the set's pieces, and how it's played.
import ../rules/pitch { key_name, signed, spell }
import ../rules/set_list { Piece }
import ../rules/setups { Plan }
import ../rules/sounding { miss, worst_miss }
import ../tuning
import ../words

// Such as "Rast + Rast (Maqam Rast) on C4, Our oud player".
pub fn title(piece: Piece) -> Text {
  mark = if piece.is_as_it_was(tuning.notebook) { " (as it was)" } else { "" }
  start = spell(piece.pitches())[0].exact()
  "{words.scale_label(piece.maqam)} on {start}, {piece.tuning_label()}{mark}"
}

// `at` is its position in the plan, and `playing` is the pitch of the note that it has reached.
pub view PieceCard(piece: Piece, at: Size, plan: Plan, playing: Int? = none, children: view()) {
  live part = plan.parts[at]
  live position = plan.setup_of(at)
  live setup = plan.setups[@position]
  live names = spell(piece.pitches())

  <div class="piece">
    <p class="piece-title"><b>"{at + 1}. "</b>{title(piece)}</p>
    <ol class="fingering" aria-label="Each note, its key and its miss">
      for degree, press in @part.presses key degree {
        <li class.lit={playing == press.pitch}>
          <b>{@names[degree].short()}</b>" "
          <kbd>{key_name(press.key)}</kbd>" "
          <small>"{signed(miss(@setup, press))}¢"</small>
        </li>
      }
    </ol>
    <footer>
      <p class="worst">
        "Worst miss in setup {@position + 1}: {words.cents(worst_miss(@setup, @part))}"
      </p>
      children()
    </footer>
  </div>
}
