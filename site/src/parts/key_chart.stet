// A picture of a set's pieces against the keys that they play. As in a roll, high keys are on top.
import ../rules/pitch { key_name }
import ../rules/retuning { sound_of }
import ../rules/setups { Plan, Setup }
import ../rules/sharing { keys_of }
import ../words

// Each has its own shape, for a reader who can't tell the colors apart.
table Mark  | meaning: Str       | path: Literal {
  untouched | "Played untouched" | "M2.5 5a2.5 2.5 0 1 0 5 0a2.5 2.5 0 1 0-5 0"
  raised    | "Retuned up"       | "M5 1.5 9 8.5H1Z"
  lowered   | "Retuned down"     | "M5 8.5 1 1.5H9Z"
  fought    | "Fought over"      | "M1.5 1.5 8.5 8.5M8.5 1.5 1.5 8.5"
}

pub view KeyChart(plan: Plan) {
  live keys = keys_of(plan.parts.flat_map(part => part.presses)).reversed()

  // The grid has two rows of headings, and a column for the keys' names.
  fn row_of(key: Int) -> Int { 3 + (@keys.find(key) else panic("every key has its row")) }
  fn column_of(piece: Int) -> Int { 2 + piece }

  <div class="key-chart" role="img" aria-label={description(plan)} style.--pieces={plan.parts.size}>
    <span class="edge" style.grid-row="1">"Setup"</span>
    <span class="edge" style.grid-row="2">"Piece"</span>
    for key in @keys {
      <span class="edge key-name" style.grid-row={row_of(key)}>{key_name(key)}</span>
      <div class="guide" style.grid-row={row_of(key)}></div>
    }
    for at, setup in plan.setups key at {
      (left, right) = (column_of(setup.run.first), column_of(setup.run.end))
      <b
        class="run"
        style.grid-column="{left} / {right}"
        style.grid-row="1 / span {@keys.size + 2}"
      >
        {at + 1}
      </b>
      for row in setup.rows key row.key {
        <div
          class="held"
          style.grid-column="{left} / {right}"
          style.grid-row={row_of(row.key)}
        ></div>
      }
      for piece in setup.run.first..setup.run.end {
        <span class="piece-number" style.grid-column={column_of(piece)}>{piece + 1}</span>
        for key in keys_of(plan.parts[piece].presses) {
          <Shape
            mark={mark_for(key, setup)}
            style.grid-column={column_of(piece)}
            style.grid-row={row_of(key)}
          />
        }
      }
      for clash in setup.clashes key clash.key {
        <Shape
          mark={:fought}
          style.grid-column={column_of(setup.run.first)}
          style.grid-row={row_of(clash.key)}
        />
      }
    }
  </div>
  <ul class="marks">
    for mark in Mark.all { <li><Shape mark={mark}/>{mark.meaning}</li> }
    <li><i class="run"></i>"One setup"</li>
  </ul>
}

view Shape(mark: Mark, ...svg) {
  <svg class="mark {mark.name}" viewBox="0 0 10 10" aria-hidden="true" ...>
    <path d={mark.path}/>
  </svg>
}

fn mark_for(key: Int, setup: Setup) -> Mark {
  pitch = sound_of(key, setup.rows)
  if pitch > key { :raised } else if pitch < key { :lowered } else { :untouched }
}

fn description(plan: Plan) -> Text {
  var said = "The pieces and their keys."
  for at, setup in plan.setups {
    retuned = if setup.rows.is_empty() {
      "no key"
    } else {
      words.key_list(setup.rows.map(row => row.key))
    }

    said.add(" {words.setup_heading(at + 1, setup.run)}, retunes {retuned}")
    if not setup.clashes.is_empty() {
      said.add(", after a fight over {words.key_list(setup.clashes.map(clash => clash.key))}")
    }

    said.add(".")
  }

  said
}
