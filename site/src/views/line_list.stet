// The line, one step to a row.
import icons { Icon }
import ../play/checklist { checklist }
import ../play/game
import ../play/commentary { line_title }

pub view LineList() {
  live steps = checklist(game.turn)

  <section class="line panel" aria-label="The line">
    <h2>{line_title(game.mode, game.turn)}</h2>
    if @steps.is_empty() { <p>"Trees passed closely are listed here."</p> }
    <ol>
      for i, step in @steps key i {
        <li class={step.mark.name}>
          match step.mark {
            :ahead => <span class="mark">"{i + 1}"</span>
            :made => <span class="mark" role="img" aria-label="Made">
              <Icon name={icons.check}/>
            </span>
            :missed => <span class="mark" role="img" aria-label="Missed">
              <Icon name={icons.x}/>
            </span>
          }
          <span class="words">{step.words}</span>
        </li>
      }
    </ol>
  </section>
}
