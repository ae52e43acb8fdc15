import ../rules/pitch { spell }
import ../rules/set_list { Piece }
import ../tuning
import ./choices { describe }

// Such as "Rast + Rast (Maqam Rast) on C4, Our oud player".
pub fn title(piece: Piece) -> Text {
  mark = if piece.is_as_it_was(tuning.notebook) { " (as it was)" } else { "" }
  "{describe(piece.maqam)} on {spell(piece.pitches())[0].exact()}, {piece.tuning_label()}{mark}"
}

pub view PieceTitle(number: Int, piece: Piece) {
  <p class="piece-title"><b>"{number}. "</b>{title(piece)}</p>
}
