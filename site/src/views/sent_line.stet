// The line in a link, which opens over the menu.
import icons { Icon }
import ../play/feat { Feat }
import ../play/meet { meet_in }
import ../play/screens
import ../play/shelf
import ./line_summary { LineSummary }
import ./modal { Modal }

pub view SentLine(feat: Feat) {
  live is_in_book = shelf.book?.wood == feat.wood() and shelf.book?.has(feat.line()) == true

  <Modal aria-label="A line from a link" on.close={screens.close_book_or_link()}>
    <div class="sent stack">
      <h2>"A line in {meet_in(feat.wood()).title}"</h2>
      <LineSummary feat={feat}>
        if @is_in_book { <p class="muted">"It’s in your line book."</p> }
      </LineSummary>
      <div class="actions">
        <button class="primary" autofocus on.click={screens.watch(feat, :link)}>
          <Icon name={icons.eye}/>"Watch"
        </button>
        <button on.click={screens.fly(feat, :link)}><Icon name={icons.wind}/>"Fly"</button>
        <button on.click={screens.open_book()}>"Line book"</button>
        <button on.click={screens.close_book_or_link()}>"Menu"</button>
      </div>
    </div>
  </Modal>
}
