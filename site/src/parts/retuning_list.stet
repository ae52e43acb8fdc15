import fields { Fields }
import extra/data_table
import ../rules/keyboard { Keyboard }
import ../rules/pitch { hertz, key_name, note_name }

data Row { pitch: Int, nearest: Text, change: Text, target: Text }
pub Row is Fields

// The rows stay in order from low to high, which is how someone would work through them.
pub view RetuningList(pitches: List<Int>, keyboard: Keyboard) {
  live rows = pitches.map(pitch => row_for(pitch, keyboard))
  live columns = [
    data_table.column("nearest", "Key", sortable: false),
    data_table.column("change", "Retune it", sortable: false),
    data_table.column("target", "To play", sortable: false),
  ]
  live table = data_table.table(@rows, row => "{row.pitch}", @columns)

  <data_table.Table table={@table} label="Retuning list" empty="Nothing to retune." cards={false}/>
}

fn row_for(pitch: Int, keyboard: Keyboard) -> Row {
  gap = keyboard.gap(pitch)
  direction = if gap > 0 { "up" } else { "down" }
  Row {
    pitch,
    nearest: key_name(keyboard.nearest_key(pitch)),
    change: "{direction} {gap.abs().with_noun("cent", "cents")}",
    target: "{note_name(pitch)} at {hertz(pitch).to_fixed(1)} Hz",
  }
}
