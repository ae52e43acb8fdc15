import ../sound/player
import ../sound/sound

// It stays in the window's corner, so the sound can be stopped from anywhere in the essay.
pub view SoundBar() {
  <aside class="sound-bar dark" aria-label="Playback">
    if player.is_playing {
      <button class="small" on.click={player.stop()}>"Stop"</button>
    }
    if sound.is_available {
      <label>
        <input
          type="checkbox"
          role="switch"
          checked={sound.is_on}
          on.change={sound.switch(checked)}
        />
        "Sound"
      </label>
    } else {
      <span>"This browser has no sound"</span>
    }
  </aside>
}
