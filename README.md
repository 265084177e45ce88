# Match My Glide

Match My Glide is a gliding contest between flying squirrels, which you play in a web page. You leap
from a trunk, bank through the wood and flare to land. The page turns your flight into a *line*,
such as "left of the birch, under the beech bough and onto the oak". Your rivals have to match it
or take a penalty, and then they set lines of their own. The last squirrel in wins.

There are three woods and six rivals. In practice you can fly freely and attempt your own lines.
Each wood also has a line book, where you can watch a line again, fly it, or copy a link for a
friend.

## Fly a first line

The game is written in Stet. To start it, run this in the project's folder:

```sh
stet run --watch
```

1. Open http://127.0.0.1:8080. Bluebell Ride is the chosen wood, so just press **Practice**.
2. Press **Leap**, and don't steer.
3. After about seven seconds, the page says "Flare to land on the oak!" Hold ↑ until you land.
4. The card says "Landed!" and "Left of the birch, under the beech bough and onto the oak."

That's your first line. Press **Match this line** to attempt it, and a blue curtain shows where each
pass has to be made. These are all of the controls:

| To | Keys | Pointer or touch |
|-|-|-|
| Aim, and bank | ← → or A D | Drag sideways |
| Flare | Hold ↑, W or Space | Drag up, or hold Flare on a touch screen |
| Dive | ↓ or S | Drag down |
| Leap, skip a rival's flight, or go on | Space | The card's button |
| Go back to the perch | R | The button beside the pause button |
| Pause | Escape or P | The pause button |

## The rules

### Flying

- **Everyone leaps from the same trunk,** and nobody can turn back, so left and right mean the same
  for all.
- **A pass** is going by a tree within 5 m of its middle, at any height. On a side that has a bough,
  it's going over or under that, within 7 m. Both are measured sideways, where the path comes level
  with the tree.
- **A bough** is solid from every side. Coming within 0.45 m of its middle is a crash.
- **A landing** is reaching a trunk at 7 m/s or less, at any height. A glide is faster than that.
  The trunk has to be ahead, so hitting one that you've come level with is a crash at any speed.
- **A line** is every pass of a flight that landed, in order, and its landing. An attempt matches it
  by making those passes and that landing, and may make other passes too.
- **Steering** is rounded to hundredths of a full bank or flare, for you and the rivals alike, so
  that a flight fits in a link. The line to match in an older kept contest stays as it was flown.

### Contests

- **Turns go round.** A setter has two tries to land a new line, and then loses the turn without a
  letter. Everyone else who's still in gets one attempt at that line.
- **A line can be set only once in a contest,** whoever set it, and the pause dialog lists the lines
  so far. Two lines are the same if they have the same passes, in order, and the same landing. Any
  other line that lands counts, however hard it is.
- **Each miss costs a letter of THUD,** and a squirrel with all four is out. The contest ends when
  you're out, or when all your rivals are, which wins you that wood's trophy.
- **Rivals differ** in weight, which the air knows, and in skill, which only affects their steering.
- **A rival only sets a line** that a good pilot of your weight matches within 20 tries. It looks
  for one that's new, and loses the try if it can't think of one.

### Going back to the perch

- **You can go back from your own flight,** from the leap until you go on from its card, and the
  button shows only then. You're on the perch at once, with the same line to match, aimed as you
  last leapt. Holding R counts as one press, and it does nothing at the menu or in a dialog.
- **Only the aim carries over,** and a reload forgets that. Any key, drag or Flare button that you
  were holding is let go, and does nothing until you press it again.
- **A flight that's left in the air** ticks nothing, and can't be kept. One that had landed keeps
  its ticks.
- **A contest never takes a flight back,** since a free retry would save a letter or give an extra
  try. So there you can only go back from your first try at setting a line, unless that try set one.
  Leaving it in the air uses it up. An attempt or a second try has to be flown out.

### Saving and reloading

- **The browser keeps** your trophies, the sound setting, one unfinished contest and the line books.
- **The menu offers to carry on a kept contest.** Winning, losing or giving up removes it, and
  practice leaves it alone. Starting another contest asks first, but giving up doesn't.
- **A reload costs nothing on the perch.** Once you've leapt, it counts as a flight that didn't
  land, even while you're paused. A rival's turn starts again, and comes out the same.
- **Coming back by Back or Forward is a reload.** You get the menu, with the contest, the books and
  the trophies as they were last saved.
- **A kept contest is dropped with a notice** if it's damaged or cut short, if it breaks a rule, or
  if its line to match wasn't really flown.
- **If the browser won't save,** you're told, and play goes on. The contest's older save is removed,
  so a reload ends the contest and doesn't wind it back. Changes to a book last until a reload.

### The line book

- **A line goes in** as it's set in a contest, or when its link is opened. In practice, "Keep this
  line" adds the line that you've just flown, and stars it even if it was there already.
- **A line appears once,** and keeps its first flight, setter and place, with the newest first. It
  can still be set in a contest.
- **A tick takes a landing of your own,** in a contest or in practice, that matches a line that's in
  the book by then. Your own lines start ticked. Watching ticks nothing, even your own line.
- **A book holds 50 lines,** and a new one then pushes out the oldest without a star. If they all
  have stars, it stays out and you're told. In a contest you're told only once, even across reloads.
- **Watch** replays the flight at its setter's weight, and **Fly** is practice against the line.
  Both lead back to the book, or to the link that you opened. **Remove** doesn't ask first.
- **Each entry is saved by itself,** in a different store from the trophies and the contest. So it
  takes none of their room, and lines from two tabs are both kept. A damaged entry is dropped alone,
  with a notice.

### Links

- **A link holds the whole flight** after its `#`, in 4,000 characters at most, so no server keeps
  it. If it can't be copied, it's shown for you to select.
- **Opening a link** shows its line, which comes into the book with no star or tick. The sender's
  own line is called "A friend's line". If the book has that line already, or is full of stars, it
  stays as it is, and you can still watch and fly the link's flight. A later reload opens the menu.
- **A link is refused with a notice** if it's damaged, if its flight doesn't land with just the line
  that it names, or if it's a rival's line that a contest would rule beyond your reach.
- **In a contest's own tab,** opening a link costs what a reload would, even if it's refused.
  Nothing else about a book or a link changes the kept contest.

### What the screen shows

- **The white dots** show where you'll go if you level out.
- **The cue to flare** only shows if a flare would land you, and match the line if there is one. If
  you're setting, and a flare would repeat a line, you get a warning in its place.
- **The next curtain** is plain to see in every wood, and the trees show through it.
- **A tree's name tag** shows whole or not at all. It's left out if its tree is behind another
  trunk, or if the window's edge, a panel, a step's number or a nearer tag would cut it.
- **In a contrast theme,** a taken letter is a solid tile, and a thick ring shows whose turn it is.
  The dial takes the theme's colors, and the wood and its maps keep their own.

### Keys and touch

- **Enter** presses whichever button has the focus. On the buttons at the top, Space still flies.
- **The four keys where QWERTY has W, A, S and D** always steer, whatever they type. So on Colemak R
  dives, and only the button goes back to the perch.
- **Otherwise R and P** go by the letter that a key types, in either case. With another alphabet,
  such as Russian, they go by their places on QWERTY.
- **A button takes a tap** just once, even while another finger is down. A drag presses nothing, and
  nor does a finger that lifts from a card or a dialog that has come up under it.
- **The menu and the book can be zoomed.** While the page is zoomed in, a pinch on the wood zooms it
  out. When it isn't, steering and flaring never zoom or scroll it.

## Limits

- Stet's pages are experimental, and the game has only been tried in Chromium.
- Large text or a very low window can crowd the panels.
- With two tabs open, the later save of a contest stands, so one tab can undo what was played in the
  other. Two tabs that fill a book's last place at once may lose one of those lines.
- A browser that crashes can lose its last minute of saves.
- An edit to the kept contest isn't noticed if it leaves a lawful contest, such as one with a letter
  fewer. Nor is an edit to a book entry's star, tick or place.
- An honest link to a close flight may be refused in another browser. That browser flies it again,
  and may differ in the last digit of a sine or an angle, which can change a pass, the landing or
  the ruling on your reach.
- A change to the air, the woods or the rivals' steering may spoil old links and book entries, since
  each is flown again when it's read. A spoiled entry is dropped for good, even if it has a star.

## What's proved

`stet prove` proves what follows. It's all about the game's rules, and not the page around them or
the browser's storage. No proof rules out a panic, or a turn that never ends.

### Flying

- **Nobody gains height for free.** On every tick, the energy of height and speed together goes
  down, and any climb costs speed. No flight gets 2 m above the perch.
- **Nobody gains distance for free.** Every flight starts on the perch and never goes back. Anywhere
  in the wood, each tick's move is as long as the speed allows, to within 2 mm, unless the squirrel
  has all but stopped.
- **Everyone flies under the same air rules,** which know a squirrel's controls and weight, and not
  who it is. Nobody's steering escapes the rounding, except when a saved flight is flown again.
- **A flight ends as its path shows** at the end of each tick. A landing is slow enough, above the
  ground, and within 1.1 m of the bark of the trunk that it names, which is still ahead. Each crash
  is real too. No flight goes on once it has met a trunk, a bough, the ground or the thicket, or
  could have landed.
- **A flight lists just the passes that its path shows,** in the order of the trees. The move that
  ends it makes none. No line passes a tree twice, or passes one and then lands on it.
- **Going back to the perch** gives you the same wood, line and aim, and ticks nothing. Outside a
  contest it works just when it's your own turn and you've leapt. Every leap starts afresh from its
  aim.
- **No name tag is placed** across the window's edge, another tag or a panel that has been found.

### Contests

- **A line to match comes from a completed flight,** even after a reload. Its passes and landing are
  exactly that flight's, and that same flight would match it.
- **Any flight that matches a line succeeds,** and no other does. The list of its steps is all
  ticked just when the flight matches.
- **No line is set twice in a contest.** A setter's landing sets a line just when that's new, and
  it's then remembered with its setter.
- **Nothing but a miss changes anyone's letters,** and it gives one to the squirrel who missed. Each
  contest starts with no letters and no lines.
- **A setter gets two tries,** and the line then goes in turn to everyone else who's still in.
  Nobody who's out gets a turn. A contest is over, and is won, just when the rules above say.
- **The turn that's being played is the one that's judged,** with the right squirrel, wood and line.
  It's judged once, before the next turn can start. Your own flight can't be skipped.
- **A rival never thinks forever** about what to fly, though no proof says how long it takes.
- **Going back to the perch never saves a letter, undoes a line or gives an extra try.** It can only
  take you from your first try at setting to your second.
- **Carrying on a kept contest changes nobody's letters, tries or lines,** and a judged flight isn't
  flown again. A flight that you were in the middle of doesn't land.
- **A trophy takes a win in that wood,** against that wood's own rivals. Each win is reported once,
  and awarding it changes no other wood's trophy.

### Books and links

- **Only your own landing ticks a line,** and it ticks just the lines in the book that it matches. A
  rival's turn or a replay never counts as yours, and anyone else's line comes in unticked.
- **Every line in a book or from a link was flown to its landing in that wood,** and some flight of
  your weight has matched it.
- **A book never has a line twice, or more than 50.** Adding a line that's there already changes
  nothing. A new one goes first, and pushes out only the oldest without a star. Starring and
  removing touch no other entry.
- **The kept contest and the trophies aren't touched** by opening a link, changing a book, or
  starting to watch or fly a line.

### Checked on every call

The game checks these four things as it runs. What's proved is that the last three checks are never
skipped.

- A line that's being practiced, or offered to a book, is from the same wood.
- A rival's line is matched at your weight before it goes in a book or opens from a link.
- The line that a rival plans is new, and has been matched at your weight.
- The cue to flare is tried first on a copy of your flight, with the bank let go. The copy has to
  land on that tree, and match the line or else set a new one.

## What's only tested

`stet test --scripts` runs all the tests. It needs Chromium and Python 3, and takes about ten
minutes, since it plays whole contests. These things are tested, and not proved.

- **The page** passes on your controls, landings and wins, starts a flight only when you leap, and
  shows what the rules decided. Going back to the perch lets go of what you held, and is offered on
  a first try at setting.
- **The air** turns and slows a squirrel as it should, and sinks one that has all but stopped, under
  0.15 m/s. Every flight ends.
- **The rivals** steer well enough, and invent lines. A real turn flies as a rival's plan did, or as
  the copy that was tried for the cue did, and Watch flies the very flight that set its line.
- **The contest, the trophies and the books** are saved when they should be, and come back whole,
  with every line, star and tick in its place. A damaged save is dropped and a good one isn't, and a
  rival's turn comes out the same after a reload. Nothing but a win alters the saved trophies.
- **The kept contest and the trophies are left alone** when you open a book, and when you play on or
  leave Watch, Fly or practice. A link in a contest's own tab costs what it should.
- **A good link** is accepted with the sender's path, and a damaged one is refused. Links are short
  enough, since the longest flight that a search could find takes under 3,500 characters, which
  leaves 500 for the page's address.
- **The screen** has the right dots, warnings, words and map, and every score can be read from
  320 px wide. Trunks and curtains are drawn where the rules have them, and the next curtain is
  plain. Name tags do show, and the panels that they keep clear of are found.
- **The controls** work as described, and so do Back and Forward, taps with a second finger,
  zooming, other keyboards and contrast themes. The touch screen, the layouts and the colors are
  emulated.
- **The sounds** are the right notes for each kind of flight, but nobody has listened to them.

Contests are won and lost in each wood without a browser, and one page test wins a whole contest
with the keys alone, while others lose one. The wins use seeds that make the rivals miss. Other
tests play up to 30 contests in a wood with ordinary luck, for a player who steers like one of the
rivals, and the difficulty was tuned with such players. One plays a contest twice, once with reloads
at random moments. A full book opened in 0.2 s when it was timed by hand.

## The code

| In site/src | Has |
|-|-|
| rules/ | Energy, the air, woods, flights, challenges and the contest, with their claims |
| rivals/ | How a rival plans a course and steers along it |
| play/ | The game's state, controls, sound, words, saves, line books and links, with their claims |
| scene/ | The camera, and everything that's painted on the canvas |
| views/ | The menu, the line book, the panels over the canvas, and a flight's sounds |
| support/ | The helpers that the tests share |

Start reading in play/, where mode.stet says what can be played, screens.stet moves between the
screens, and game.stet runs the turn. A *challenge* in the code is a line together with the flight
that set it. rules/referee.stet says again what a pass and a landing are, for the claims to check
wood.stet against, so the two mustn't share code.

Most tests are beside the file that they test. The scripts in test/ drive the built site in
Chromium, for what a page test can't set up. This runs just one of them:

```sh
stet build && SITE=site/tmp/site test/sounds.py
```

The page uses Stet's look, icons, dialogs and toasts. It leaves widgets/shortcuts, which runs a
command on a press, because flying needs to know which keys are held. It leaves extra/data_table,
because the standings, the used lines and the line book are plain lists in a fixed order, with
nothing to sort or filter.
