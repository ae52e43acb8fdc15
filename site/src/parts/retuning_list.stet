import fields { Fields }
import extra/data_table
import ../rules/keyboard { Keyboard }
import ../rules/pitch { Name, hertz, key_name, name_among }
import ../rules/retuning { Change }
import ../words

data Row { pitch: Int, key: Text, change: Text, target: Text }
pub Row is Fields

// The rows stay in order from low to high, which is how someone would work through them.
pub view RetuningList(changes: List<Change>, names: List<Name>, keyboard: Keyboard) {
  live rows = changes.map(change => row_for(change, names, keyboard))
  live columns = [
    data_table.column("key", "Key", sortable: false),
    data_table.column("change", "Retune it", sortable: false),
    data_table.column("target", "To play", sortable: false),
  ]
  live table = data_table.table(@rows, row => "{row.pitch}", @columns)

  <data_table.Table table={@table} label="Retuning list" empty="Nothing to retune." cards={false}/>
}

fn row_for(change: Change, names: [Name], keyboard: Keyboard) -> Row {
  Change { key, pitch } = change
  Row {
    pitch,
    key: if key == keyboard.nearest_key(pitch) { key_name(key) } else { "{key_name(key)} (spare)" },
    change: words.turn(change),
    target: "{name_among(names, pitch).short()} at {hertz(pitch).to_fixed(1)} Hz",
  }
}
