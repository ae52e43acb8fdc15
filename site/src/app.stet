// An essay on maqam for pianists, with a figure to play with in each chapter.
import widgets/dialog
import ./chapters/build { BuildChapter }
import ./chapters/compare { CompareChapter }
import ./chapters/farewell { Colophon, FarewellChapter }
import ./chapters/melody { MelodyChapter }
import ./chapters/move { MoveChapter }
import ./chapters/plan { PieceRow, PlanChapter }
import ./chapters/retune { RetuneChapter }
import ./chapters/slide { SlideChapter }
import ./evening
import ./parts/keys { Keys }
import ./parts/sheet { Sheet }
import ./parts/sound_bar { SoundBar }
import ./rules/notebook { Notebook }
import ./rules/pitch
import ./rules/set_list { SetList }
import ./sound/sound
import ./sound/speaker { Speaker }
import ./sound/synthesizer { Synthesizer }
import ./tuning

with Speaker = Synthesizer {}

// Nothing on the page goes around the two functions that look at the sound switch.
claim never uses Speaker.pluck except [sound.pluck]
claim never uses Speaker.hold except [sound.hold]

// No figure moves that switch for the reader.
claim never uses sound.switch except [SoundBar]

// A tuning is deleted only once the reader has said yes.
claim before tuning.delete(_) { dialog.confirm returned true }
claim never uses Notebook.remove except [tuning.delete]

// A piece leaves the set only from its own row.
claim never uses SetList.remove except [evening.remove]
claim never uses evening.remove except [PieceRow]

// Only a key or one of Figure 1's notes is named by its pitch alone. A scale's note never is.
claim never uses pitch.note_name except [Keys, SlideChapter]

view Page() {
  <Sheet/>
  <header class="masthead">
    <h1><em>"Between"</em>" the Piano Keys"</h1>
    <p>"A letter from a Cairo ensemble to the pianist who joins us on Thursday"</p>
  </header>
  <main>
    <SoundBar/>
    <SlideChapter/>
    <BuildChapter/>
    <MelodyChapter/>
    <CompareChapter/>
    <MoveChapter/>
    <RetuneChapter/>
    <PlanChapter/>
    <FarewellChapter/>
  </main>
  <Colophon/>
  <dialog.ConfirmDialog/>
}
