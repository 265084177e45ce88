// The contest's lines so far, for the pause dialog.
import ../play/commentary { capitalized }
import ../rules/used { UsedLine }

pub view UsedLines(used: [UsedLine]) {
  <section class="used">
    <h3>"Lines set so far"</h3>
    if used.is_empty() {
      <p>"None yet. Each line can be set only once."</p>
    } else {
      <ol>
        for i, it in used key i {
          <li><b>"{it.setter.title}: "</b>"{capitalized(it.line.words())}."</li>
        }
      </ol>
    }
  </section>
}
