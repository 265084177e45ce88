// A wood's line book, which opens over the menu.
import browser
import icons { Icon }
import widgets/toasts
import ../play/book { Book, Entry }
import ../play/copier { Copier }
import ../play/game
import ../play/link { link_to }
import ../play/meet { meet_in }
import ../play/screens
import ../play/shelf
import ./line_summary { LineSummary }
import ./modal { Modal }

pub view LineBook() {
  if shelf.book is some(book) and book.wood == game.wood { <Pages book={book}/> }
}

view Pages(book: Book) {
  <Modal class="book" aria-label="Line book" on.close={screens.close_book_or_link()}>
    <header>
      <h2>
        "{meet_in(book.wood).title} line book "
        <small>"{book.lines_flown()} of {book.entries.size} flown"</small>
      </h2>
      <button
        class="icon ghost"
        aria-label="Close the book"
        on.click={screens.close_book_or_link()}
      >
        <Icon name={icons.x}/>
      </button>
    </header>
    <div class="pages" tabindex="-1">
      if shelf.is_unsaved {
        <p class="alert warning">"This browser isn’t saving the book."</p>
      }
      if book.entries.is_empty() {
        <p class="empty">
          "No lines yet. Every line that’s set in a contest here goes in, and so does a friend’s "
          "link. Or land in practice, and press “Keep this line”."
        </p>
      }
      <ol>
        for entry in book.entries key entry.feat.name() { <Row entry={entry}/> }
      </ol>
    </div>
  </Modal>
}

view Row(entry: Entry) {
  live line = entry.feat.line()
  var uncopied_link: Text? = none

  action copy_link() {
    skip if running

    address = link_to(entry.feat)
    @uncopied_link = if await Copier.write(address) is :ok(true) { none } else { address }
    if @uncopied_link is none { toasts.show("Link copied.", kind: :success, duration: 3s) }
  }

  <li class="entry">
    <LineSummary feat={entry.feat}>
      if entry.is_flown { <p class="flown"><Icon name={icons.check}/>"Flown"</p> }
    </LineSummary>
    <div class="actions" role="group" aria-label={@line.words()}>
      <button on.click={screens.watch(entry.feat, :book)}><Icon name={icons.eye}/>"Watch"</button>
      <button autofocus={screens.place_in_book == @line} on.click={screens.fly(entry.feat, :book)}>
        <Icon name={icons.wind}/>"Fly"
      </button>
      <button
        class="star"
        aria-pressed={entry.is_starred}
        on.click={shelf.set_star(@line, not entry.is_starred)}
      >
        <Icon name={icons.star}/>"Star"
      </button>
      <button on.click={copy_link()}>"Copy link"</button>
      <button on.click={shelf.remove(@line)}>"Remove"</button>
    </div>
    if @uncopied_link is some(address) {
      <label>
        "The browser wouldn’t copy it, so copy this link yourself"
        <input readonly autofocus value={address} on.mount={element.select()}/>
      </label>
    }
  </li>
}
