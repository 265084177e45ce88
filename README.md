# Match My Glide

A gliding contest between flying squirrels, drawn on a 2D canvas. You leap from a trunk, bank
through the wood and flare to land. The page turns your flight into a challenge, such as *left of
the birch, under the beech bough and onto the oak*. Your rivals attempt it, and then set lines of
their own. Each miss costs a letter of THUD, and the last squirrel in wins.

There are three woods and six rivals. Practice lets you fly freely, and attempt your own lines.
Each wood has a line book, where you can watch a line again, fly it, or copy a link for a friend.

| To | Keys | Pointer or touch |
|-|-|-|
| Aim, and bank | ← → or A D | Drag sideways |
| Flare | Hold ↑, W or Space | Drag up, or hold Flare on a touch screen |
| Dive | ↓ or S | Drag down |
| Leap, skip a rival's flight, or go on | Space | The card's button |
| Go back to the perch | R | The button beside the pause button |
| Pause | Escape or P | The pause button |

The white dots show where you'll go if you level out. The cue to flare only shows if that would land
you, and match the line if there is one. If you're setting, and a flare would repeat a line, you get
a warning in its place. The pause dialog lists the contest's lines so far. The browser keeps your
trophies, the sound setting, one unfinished contest and the line books.

Enter presses whichever button has the focus. On the buttons at the top, Space still flies.

R and P go by the letter that a key types, in either case. The four keys where QWERTY has W, A, S
and D always steer, whatever they type. So on Colemak R dives, and only the button goes back to the
perch. With another alphabet, such as Russian, R and P go by their places on QWERTY.

A button takes a tap, just once, even while another finger is down. A drag presses nothing, and nor
does a finger that lifts from a card or a dialog that has come up under it.

The menu and the book can be zoomed. While the page is zoomed in, a pinch on the wood zooms it out.
When it isn't, steering and flaring never zoom or scroll it.

    stet run --watch    # serves it at http://127.0.0.1:8080
    stet prove
    stet test --scripts # takes a few minutes, since it plays whole contests in Chromium

It's written in Stet, whose pages are experimental. It has only been tried in Chromium.

## The rules

Where the brief was silent, these were my choices.

- **A pass** is going by a tree within 5 m of its middle, at any height. On a side that has a bough,
  it's going over or under that, within 7 m. Both are measured sideways, where the path comes level
  with the tree. Everyone leaps from the same trunk, and nobody can turn back, so left and right
  mean the same for all.
- **A bough** is solid from every side. Coming within 0.45 m of its middle is a crash.
- **A landing** is reaching a trunk at 7 m/s or less, at any height. A glide is faster than that.
  The trunk has to be ahead: hitting one that you've come level with is a crash at any speed.
- **A challenge** is every pass of a flight that landed, and its landing. An attempt may make other
  passes too.
- **A line can be set only once in a contest,** whoever set it. Two lines are the same if they have
  the same passes, in order, and the same landing. Any other line that lands counts, however hard.
- **Turns** go round. A setter has two tries to land a new line, and then loses the turn without a
  letter. Everyone else gets one attempt. The contest ends when you're out, or all your rivals are.
- **Rivals** differ in weight, which the air knows, and in skill, which only affects their steering.
  A rival only sets a line that a good pilot of the player's weight matches within 20 tries. It
  looks for one that's new, and loses the try if it can't think of one.
- **A contest outlasts a reload,** and the menu offers to carry it on. Winning, losing or giving up
  removes it, starting another asks first, and practice leaves it alone. One that's damaged, or
  whose line to match wasn't really flown, is dropped with a notice.
- **Giving up doesn't ask first.**
- **A reload** costs nothing on the perch. Once you've leapt, it counts as a flight that didn't
  land, even while paused. A rival's turn starts again, and comes out the same.
- **Coming back by Back or Forward is a reload.** You get the menu, with the contest, the books and
  the trophies as they were last saved.
- **If the browser won't save,** you're told, and play goes on. The older save is removed, so a
  reload then ends the contest, and doesn't wind it back.
- **With two tabs open, the later save stands,** so one tab can undo what was played in the other. A
  browser that crashes can lose its last minute of saves too.
- **A tree's name tag** shows whole or not at all. It's left out if its tree is behind another
  trunk, or if the window's edge, a panel, a step's number or a nearer tag would cut it.
- **The next curtain** is plain to see in every wood, and the trees show through it.
- **In a contrast theme,** a taken letter is a solid tile, and a thick ring shows whose turn it is.
  The dial takes the theme's colors, and the wood and its maps keep their own.
- **Large text or a very low window can crowd the panels.**
- **Steering** is rounded to hundredths of a full bank or flare, for you and the rivals alike, so
  that a flight fits in a link. The line to match in an older kept contest stays as it was flown.

### Back to the perch

- **It works on your own flight,** from the leap until you go on from its card, and its button shows
  only then. You're on the perch at once, with the same line to match, aimed as you last leapt.
  Holding R counts as one press, and it does nothing at the menu or in a dialog.
- **Only the aim carries over.** Any key, drag or Flare button that you were holding is let go, and
  does nothing until you press it again. A reload forgets the aim.
- **A flight that's left in the air** ticks nothing, and can't be kept. One that had landed keeps
  its ticks.
- **In a contest it never takes a flight back.** The ticket makes no exception for contests, but a
  free retry would undo "a miss costs a letter" and "a setter has two tries". So there it's only
  offered where the perch is yours again anyway: on your first try at setting a line, unless that
  set one. Leaving that try in the air uses it up. An attempt or a second try has to be flown out.

### The line book

- **What goes in:** each line that's set in a contest, as it's set, and each line from a link. In
  practice, "Keep this line" adds the line just flown, and stars it even if it was there already.
- **A line appears once,** and keeps its first flight, setter and place, with the newest first. It
  can still be set in a contest.
- **A tick** takes a landing of your own, in a contest or in practice, that matches a line that's in
  the book by then. Your own lines start ticked. Watching ticks nothing, even your own line.
- **A book holds 50 lines.** A new one then pushes out the oldest without a star. If all have stars
  it stays out, and you're told. In a contest you're told only once, even across reloads.
- **Watch** replays the flight at its setter's weight, and **Fly** is practice against the line.
  Both lead back to the book, or to the link that you opened. Remove doesn't ask first.
- **Each entry is saved by itself,** in a different store from the trophies and the contest, so it
  takes none of their room, and lines from two tabs are both kept. A damaged entry is dropped alone,
  with a notice. If the browser won't save, you're told, and changes last until a reload.
- **Two tabs that fill a book's last place at once** may lose one of those lines.

### Links

- **A link** holds the whole flight after its `#`, in 4,000 characters at most, so no server keeps
  it. If it can't be copied, it's shown for you to select.
- **Opening one** shows its line, and adds that to the book with no star or tick. The sender's own
  line is "A friend's". If the book has that line already, or is full of stars, it stays as it is,
  and you can still watch and fly the link's flight. A later reload opens the menu.
- **A link is refused,** with a notice, if it's damaged, if its flight doesn't land with just the
  line that it names, or if it's a rival's line that a contest would rule beyond your reach.
- **A close flight may not travel.** Browsers can differ in the last digit of a sine or an angle,
  and a link's flight is flown again by the browser that opens it. If that changes a pass, the
  landing or the ruling on your reach, the link is refused there, though it was honestly made.
- **A change to the air, the woods or the rivals' steering** may spoil old links and book entries,
  since each is flown again when it's read. A spoiled entry is dropped for good, even with a star.
- **In a contest's own tab,** opening a link costs what a reload would, even if it's refused.
  Nothing else about a book or a link changes the kept contest.

## What's proved

The proofs are about the game's rules. Three gaps apply to all of them:

- **The page around the rules is only tested:** that it passes on your controls, landings and wins,
  starts a flight only when you leap, and shows what the rules decided.
- **Saving and loading are only tested:** that the contest, the trophies and the books are saved when
  they should be, and come back whole, with every line, star and tick in its place.
- **No proof rules out a panic,** or a turn that never ends.

### Flying

- **Nobody gains height for free.** On every tick, the energy of height and speed together goes
  down, and any climb costs speed. No flight gets 2 m above the perch.
- **Nobody gains distance for free.** Every flight starts on the perch and never goes back. Anywhere
  in the wood, each tick's move is as long as the speed allows, to within 2 mm. How far a squirrel
  sinks when it has all but stopped, under 0.15 m/s, is only tested.
- **Everyone flies under the same air rules,** which know a squirrel's controls and weight, and not
  who it is. Everyone's steering is rounded alike, except when a saved flight is flown again. How
  the air turns and slows a squirrel is only tested.
- **A flight ends as its path shows.** A landing is slow enough, above the ground, and within 1.1 m
  of the bark of the trunk that it names, which is still ahead. Each crash is real too. No flight
  goes on once it has met a trunk, a bough, the ground or the thicket, or could have landed. All of
  this is judged at the end of each tick.
- **A flight lists just the passes that its path shows,** in the order of the trees. The move that
  ends it makes none. No line passes a tree twice, or passes one and then lands on it.
- **Going back to the perch keeps only the aim.** Outside a contest it works just when it's your own
  turn and you've leapt. You get the same wood and line, aimed as you leapt, and nothing is ticked.
  Every leap starts afresh from its aim. Letting go of what you held is only tested.
- **No name tag is placed** across the window's edge, another tag or a panel. Finding the panels,
  and that any tags show at all, are only tested.

### Contests

- **A challenge comes from a completed flight,** even after a reload. Its passes and landing are
  exactly that flight's, and that same flight would meet it.
- **Any flight that matches the list succeeds,** and no other does. It has to have the same landing,
  and the listed passes in their order. The list is all ticked just when the flight matches.
- **No line is set twice in a contest.** A setter's landing sets a line just when that's new, and
  it's then remembered with its setter. Each contest starts with none.
- **A miss costs the squirrel who missed one letter,** and nothing else changes anyone's letters.
  Everyone who's still in is given each line in turn, except its setter, and nobody who's out is
  given a turn. A setter gets two tries.
- **A contest is over just when you have four letters, or all your rivals have,** and is won just in
  the second case. Everyone starts with none.
- **The turn that's being played is the one that's judged,** with the right squirrel, wood and line.
  It's judged once, before the next turn can start. Your own flight can't be skipped.
- **A rival never thinks forever** about what to fly. How long it takes isn't proved.
- **Going back to the perch never saves a letter, undoes a line or gives an extra try.** It can only
  take you from your first try at setting to your second. That it's offered there is only tested.
- **Carrying on a kept contest changes nobody's letters, tries or lines,** and a judged flight isn't
  flown again. If you had leapt, your flight counts as one that didn't land. That a rival's turn
  comes out the same, and that a good save is never taken for a damaged one, are only tested.
- **A trophy takes a win in that wood,** against that wood's own rivals. Each win is reported once,
  and awarding it changes no other wood's trophy. That nothing else alters the saved trophies is only
  tested.

### Books and links

- **Only your own landing ticks a line.** It ticks just the lines in the book that it matches, and a
  rival's turn or a replay never counts as yours. Anyone else's line comes in unticked.
- **Every line in a book or from a link was flown to its landing in that wood,** and some flight of
  your weight has matched it. That a good link is accepted with the sender's path, and that a
  damaged one is refused, are only tested.
- **A book has each line once, and 50 at most.** Adding a line that's there already changes nothing.
  A new one goes first, and pushes out only the oldest without a star. Starring and removing touch
  no other entry.
- **No book or link should touch the kept contest or a trophy.** That's proved for opening a link,
  changing a book, and starting to watch or fly a line. It's only tested for opening a book, and for
  playing on or leaving Watch, Fly or practice. So is the cost of a link in a contest's own tab.

### Checked on every call

The game tests these as it runs:

- A line that's being practiced, or offered to a book, is from the same wood.
- A rival's line is matched at your weight before it goes in a book or opens from a link.
- The line that a rival plans is new, and has been matched at your weight.
- The cue to flare is tried first on a copy of your flight, with the bank let go. The copy has to
  land on that tree, and match the line or else set a new one.

It's proved that the last three checks are never skipped. That the real turn then flies as the plan
or the copy did is only tested.

## What's only tested

Besides the above: that every flight ends, the rivals' steering and the lines that they invent, the
dots and warnings, the words, the map, the controls, that every score can be read from 320 px wide,
and that a trunk and a curtain are drawn where the rules have them. A kept contest is dropped if
it's cut short or breaks a rule, but an edit that leaves a lawful contest, such as one letter fewer,
isn't noticed. Nor is an edit to a book entry's star, tick or place.

Coming back by Back or Forward, taps with a second finger, zooming, other keyboards and contrast
themes are only tested, in Chromium. The touch screen, the layouts and the colors are emulated.

It's only tested that Watch flies the very flight, that the next curtain is plain, and that a link
fits in 4,000 characters. The longest flight that a search could find takes under 3,500, which
leaves 500 for the page's address. A full book opened in 0.2 s when it was timed by hand.

Contests are won and lost in each wood without a browser. One page test wins a whole contest with
the keys alone, and another loses one. Those look for seeds that make the rivals miss, and others
play up to 30 contests in a wood with ordinary luck, for a player who steers like one of the rivals.
Another plays a contest twice, once with reloads at random moments. The sounds are played in the
page tests, but nobody has listened to them, and the difficulty was tuned with scripted players.

## The code

| In site/src | Has |
|-|-|
| rules/ | Energy, the air, woods, flights, challenges and the contest, with their claims |
| rivals/ | How a rival plans a course and steers along it |
| play/ | The game's state, input, sound, words, saves, line books and links, with their claims |
| scene/ | The camera, and everything that's painted on the canvas |
| views/ | The menu, the line book, and the panels over the canvas |

rules/referee.stet says again what a pass and a landing are, for the claims to check wood.stet
against, so the two mustn't share code.

The scripts in test/ need Python 3. They drive the built site in Chromium, for what a page test
can't set up. To run just one, try `stet build && SITE=site/tmp/site test/coming_back.py`.

The page uses Stet's look, icons, dialogs and toasts. It leaves widgets/shortcuts, which runs a
command on a press, because flying needs to know which keys are held. It leaves extra/data_table,
because the standings, the used lines and the line book are plain lists in a fixed order, with
nothing to sort or filter.
