// A whole evening's retuning is planned.
import icons { Icon }
import ../evening
import ../parts/choices { ScaleChoices }
import ../parts/essay { Chapter, Figure }
import ../parts/nudges { Nudges }
import ../parts/piece { PieceTitle }
import ../parts/settings { Settings }
import ../rules/set_list { Item }

const figure = 7

pub view PlanChapter() {
  <Chapter id="plan" title="Plan the whole evening">
    <p>
      "That list begins from an untouched keyboard, and yours will be untouched only once. After "
      "our oud player’s Rast, your E♭ is still 42 cents sharp, whatever the next piece thinks of "
      "it. Often two pieces can share a key, if you tune it between them. When they can’t, you "
      "need a new setup, and we’ll talk to the audience while you make it."
    </p>
    <Figure
      number={figure}
      caption="Line up the evening’s pieces. Each note stays on the key that Figure 6 gives it, and a setup lasts for as long as your tolerance allows."
    >
      <ScaleChoices/>
      <Nudges/>
      <Settings/>
      <div class="buttons">
        <button class="add" disabled={evening.is_full} on.click={evening.add()}>
          <Icon name={icons.plus}/>
          "Add to the set"
        </button>
      </div>
      <div class="set" tabindex="-1">
        <Summary/>
        <ul>
          for at, item in evening.items { <li><PieceRow at={at} item={item}/></li> }
        </ul>
      </div>
    </Figure>
    <p>
      "If you find yourself retuning after every piece, try another order, or forgive a few more "
      "cents. We’ve changed the running order for worse reasons."
    </p>
  </Chapter>
}

view Summary() {
  <div class="summary" role="status">
    if evening.items.is_empty() {
      <p class="verdict">
        "The set is empty. To begin, choose a scale, a tuning and a start, and press “Add to the set”."
      </p>
    } else {
      <p class="verdict">{evening.items.size.with_noun("piece", "pieces")}</p>
    }
    if evening.is_full {
      <p class="full">"A set holds twelve pieces at most. Remove one to add another."</p>
    }
  </div>
}

pub view PieceRow(at: Int, item: Item) {
  live number = at + 1

  <div class="piece">
    <PieceTitle number={@number} piece={item.piece}/>
    <div class="buttons">
      <button aria-label="Remove piece {@number}" on.click={evening.remove(item.id)}>
        "Remove"
      </button>
    </div>
  </div>
}
