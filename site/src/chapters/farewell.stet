import ../parts/essay { Chapter }

pub view FarewellChapter() {
  <Chapter id="farewell" title="Bring your ears">
    <p>
      "Bring the list, but hold it lightly. Even a retuned key stays where you put it, and our "
      "notes don’t. A player may lift one on the way up, let it sag on the way home, or slide into "
      "it from below. Sit next to the oud. When the two of you disagree, nobody has made a "
      "mistake: listen, and find the note together."
    </p>
    <p class="signature">"Until Thursday. There will be tea."</p>
  </Chapter>
}

pub view Colophon() {
  <footer>
    <p>
      "The ensemble, its two musicians, their tunings and the phrase were made up for this essay. "
      "The numbers are examples to adjust, and weren’t measured from recordings. Names and "
      "groupings vary from teacher to teacher, and there are many more maqamat than you can build here."
    </p>
    <p>
      "Pitches are whole cents, reckoned from A4 at 440 Hz, and C4 is middle C. A note is named for "
      "its nearest quarter tone, with ½♭ for half-flat and ½♯ for half-sharp. One that’s exactly "
      "halfway between two keys goes to the lower. The string and the keyboards share one "
      "synthesized sound, so that only pitch differs."
    </p>
  </footer>
}
