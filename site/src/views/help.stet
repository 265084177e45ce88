// How to fly, for a keyboard and for a touch screen.
import ../play/game

pub view Help() {
  <ul class="help with-keys">
    <li><kbd>"←"</kbd><kbd>"→"</kbd>" aim and bank"</li>
    <li><kbd>"↑"</kbd>" or "<kbd>"Space"</kbd>" hold to flare"</li>
    <li><kbd>"↓"</kbd>" dive"</li>
    <li>"or drag"</li>
    <li>
      <kbd>"R"</kbd>" back to the perch"
      if game.mode is :contest(_) { ", only to give up a first try at setting" }
    </li>
  </ul>
  <ul class="help with-touch">
    <li>"Drag sideways to aim and bank, or down to dive. Hold Flare to land."</li>
  </ul>
}
