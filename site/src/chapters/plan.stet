// A whole evening's retuning is planned.
import icons { Icon }
import extra/sortable { Sortable }
import ../evening
import ../parts/choices { ScaleChoices }
import ../parts/essay { Chapter, Figure }
import ../parts/key_chart { KeyChart }
import ../parts/nudges { Nudges }
import ../parts/piece { PieceCard, title }
import ../parts/settings_bar { SettingsBar }
import ../parts/setup { Setups }
import ../parts/sheet { PrintButton }
import ../rules/set_list { Item }
import ../rules/sounding
import ../sound/player { PlayButton }

const figure = 7

// A piece can be removed while it's playing, in this tab or another.
task stop_removed_piece {
  run while player.playing_row is some(id) and evening.items.all(item => item.id != id)

  player.stop()
}

pub view PlanChapter() {
  <Chapter id="plan" title="Plan the whole evening">
    <p>
      "That list begins from an untouched keyboard, and yours will be untouched only once. After "
      "our oud player’s Rast, your E♭ is still 42 cents sharp, whatever the next piece thinks of "
      "it. Often two pieces can share a key, if you tune it between them. When they can’t, you "
      "need a new setup, and we’ll talk to the audience while you make it."
    </p>
    <Figure
      number={figure}
      caption="Line up the evening’s pieces. Under each note are the key that Figure 6 gives it, and how far the note is from that key once it’s set up. A setup lasts for as long as your tolerance allows."
    >
      <ScaleChoices/>
      <Nudges/>
      <SettingsBar/>
      <div class="buttons">
        <button class="add" disabled={evening.is_full} on.click={evening.add()}>
          <Icon name={icons.plus}/>
          "Add to the set"
        </button>
        <PrintButton/>
      </div>
      <div class="set" tabindex="-1">
        <Summary/>
        if not evening.items.is_empty() {
          <KeyChart plan={evening.plan}/>
          <Pieces/>
          <Setups plan={evening.plan}/>
        }
      </div>
    </Figure>
    <p>
      "Nobody wants to wait while you put back a key that you won’t play, so leave it as it is. "
      "If a later setup needs it untouched, that setup will tell you. And count each turn from the "
      "key’s untouched pitch, wherever you last left it."
    </p>
    <p>
      "If you find yourself retuning after every piece, try another order, or forgive a few more "
      "cents. We’ve changed the running order for worse reasons."
    </p>
  </Chapter>
}

view Summary() {
  live pieces = evening.items.size.with_noun("piece", "pieces")
  live setups = evening.plan.setups.size.with_noun("setup", "setups")

  <div class="summary" role="status">
    if evening.items.is_empty() {
      <p class="verdict">
        "The set is empty. To begin, choose a scale, a tuning and a start, and press “Add to the set”."
      </p>
    } else {
      <p class="verdict">"{@pieces}, {@setups}"</p>
    }
    if evening.is_full {
      <p class="full">"A set holds twelve pieces at most. Remove one to add another."</p>
    }
  </div>
}

view Pieces() {
  <Sortable
    class="pieces"
    label="The set"
    items={evening.items}
    id={item => item.id}
    name={item => title(item.piece)}
    by_handle_only={true}
    on.move={evening.move(value.id, value.to.index)}
  >
    view row(item) {
      if evening.items.find(item) is some(at) { <PieceRow at={at} item={item}/> }
    }
  </Sortable>
}

pub view PieceRow(at: Size, item: Item) {
  live number = at + 1
  live phrase = item.piece.phrase()
  live setup = evening.plan.setups[evening.plan.setup_of(at)]
  live playhead = if player.playing_row == item.id { player.playhead(figure) } else { none }

  <PieceCard
    piece={item.piece}
    at={at}
    plan={evening.plan}
    playing={@playhead.map(now => @phrase.notes[now.index].pitch)}
  >
    <div class="buttons">
      <PlayButton
        figure={figure}
        row={item.id}
        label="Play"
        aria-label="Play piece {@number}"
        phrase={sounding.played_in(@setup, @phrase, evening.plan.parts[at])}
        is_keyed={true}
      />
      <MoveButton label="Move piece {@number} earlier" id={item.id} to={at - 1}>
        <Icon name={icons.arrow_up}/>
      </MoveButton>
      <MoveButton label="Move piece {@number} later" id={item.id} to={at + 1}>
        <Icon name={icons.arrow_down}/>
      </MoveButton>
      <button aria-label="Remove piece {@number}" on.click={evening.remove(item.id)}>
        "Remove"
      </button>
    </div>
  </PieceCard>
}

// At the end of the set it's only marked as disabled, so that it keeps the focus.
view MoveButton(label: Str, id: Int, to: Int, children: view()) {
  live has_room = 0 <= to < evening.items.size

  <button
    class="icon"
    aria-label={label}
    title={label}
    aria-disabled={not @has_room}
    on.click={if @has_room { evening.move(id, to) }}
  >
    children()
  </button>
}
