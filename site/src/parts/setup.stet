// What to do to the keyboard before each run of pieces, and after the last.
import fields { Fields }
import extra/data_table { Query }
import ../rules/cautions
import ../rules/pitch { hertz, key_name }
import ../rules/retuning { Change }
import ../rules/setups { Plan }
import ../words
import ./warnings { Warnings }

pub view Setups(plan: Plan) {
  <p class="bookend">"Begin with an untouched keyboard."</p>
  <div class="panels setups">
    for at, setup in plan.setups key at {
      <div class="panel setup">
        <h3 class="verdict">{words.setup_heading(at + 1, setup.run)}</h3>
        for clash in setup.clashes key clash.key {
          <p>"{key_name(clash.key)} would have to cover {words.cents(clash.span())}."</p>
        }
        if not setup.put_back.is_empty() {
          <p><b>"Put back {words.key_list(setup.put_back)}."</b></p>
        }
        if setup.rows.is_empty() {
          <p>"This setup plays only untouched keys."</p>
        } else {
          <Rows label="Setup {at + 1}" changes={setup.rows}/>
        }
        <Warnings cautions={cautions.for_rows(setup.rows, setup.keys)}/>
      </div>
    }
  </div>
  <p class="bookend">"After the last piece, {ending(plan.put_back_at_end())}."</p>
}

fn ending(retuned: [Int]) -> Text {
  if retuned.is_empty() {
    "the keyboard is untouched"
  } else {
    "put back {words.key_list(retuned)}"
  }
}

data Row { key: Text, turn: Text, frequency: Text }
pub Row is Fields

view Rows(label: Str, changes: List<Change>) {
  live rows = changes.map(change => Row {
    key: key_name(change.key),
    turn: words.turn(change),
    frequency: "{hertz(change.pitch).to_fixed(1)} Hz",
  })

  live columns = [
    data_table.column("key", "Key", sortable: false),
    data_table.column("turn", "From untouched", sortable: false),
    data_table.column("frequency", "Sounds at", sortable: false),
  ]

  // A setup can have more rows than a table's usual page.
  live table = data_table.table(@rows, row => row.key, @columns, Query { page_size: changes.size })

  <data_table.Table table={@table} label={label} cards={false}/>
}
