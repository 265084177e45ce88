// The button that turns the sound on and off.
import icons { Icon }
import ../play/saved

pub view SoundSwitch() {
  <button
    class="icon panel"
    aria-label="Sound"
    aria-pressed={saved.has_sound}
    on.click={saved.set_sound(not saved.has_sound)}
  >
    <Icon name={if saved.has_sound { icons.volume_2 } else { icons.volume_x }}/>
  </button>
}
