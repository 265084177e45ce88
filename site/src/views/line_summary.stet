// A line's map, its setter and its words, with any notes below them.
import ../play/commentary { capitalized, feat_title }
import ../play/feat { Feat }
import ./line_map { LineMap }

pub view LineSummary(feat: Feat, children: view()) {
  <div class="summary">
    <LineMap challenge={feat.challenge}/>
    <h3>{feat_title(feat)}</h3>
    <p class="words">"{capitalized(feat.line().words())}."</p>
    children()
  </div>
}
