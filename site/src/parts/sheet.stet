// The set on a sheet of paper. It's there only while it's being printed, so the browser's own Print
// still gives the essay.
import icons { Icon }
import ../evening
import ../settings
import ../words
import ./piece { PieceCard }
import ./setup { Setups }

var is_printing = false

action print_set() {
  skip if running

  @is_printing = true
  await next_draw()
  Window.print()
}

task put_sheet_away {
  run while @is_printing

  await Window.wait_for(["afterprint"])

  // A phone may say that it has printed before it has read the page, so wait for its owner to
  // return.
  if Window.matches_media("(pointer: coarse)") { await Window.wait_for(["pointerdown"]) }
  @is_printing = false
}

pub view PrintButton() {
  <button disabled={evening.items.is_empty()} on.click={print_set()}>
    <Icon name={icons.printer}/>
    "Print the set"
  </button>
}

pub view Sheet() {
  if @is_printing {
    <article class="sheet light">
      <p class="verdict">
        "Keyboard: {settings.keyboard.label}. "
        "Tolerance: {words.cents(settings.tolerance)}."
      </p>
      <h2>"The pieces"</h2>
      for at, item in evening.items {
        <PieceCard piece={item.piece} at={at} plan={evening.plan}></PieceCard>
      }
      <h2>"The setups"</h2>
      if not evening.items.is_empty() { <Setups plan={evening.plan}/> }
    </article>
  }
}
