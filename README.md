# Match My Glide

A gliding contest between flying squirrels, drawn on a 2D canvas. You leap from a trunk, bank
through the wood and flare to land. The page turns your flight into a challenge, such as *left of
the birch, under the beech bough and onto the oak*. Your rivals attempt it, and then set lines of
their own. Each miss costs a letter of THUD, and the last squirrel in wins.

There are three woods and six rivals. Practice lets you fly freely, and attempt your own lines.

| To | Keys | Pointer or touch |
|-|-|-|
| Aim, and bank | ← → or A D | Drag sideways |
| Flare | Hold ↑, W or Space | Drag up, or hold Flare on a touch screen |
| Dive | ↓ or S | Drag down |
| Leap, skip a rival's flight, or go on | Space | The card's button |
| Pause | Escape or P | The pause button |

The white dots show where you'll go if you level out. The browser keeps your trophies and the sound
setting, but a reload ends a contest.

    stet run --watch    # serves it at http://127.0.0.1:8080
    stet prove
    stet test           # takes a few minutes, since it plays whole contests in Chromium

It's written in Stet, whose pages are experimental. It has only been tried in Chromium.

## The rules

Where the brief was silent, these were my choices.

- **A pass** is going by a tree within 5 m of its middle, at any height. On a side that has a bough,
  it's going over or under that, within 7 m. Everyone leaps from the same trunk, and nobody can turn
  back, so left and right mean the same for all.
- **A landing** is reaching a trunk at 7 m/s or less, at any height. A glide is faster than that.
  The trunk has to be ahead: hitting one that you've come level with is a crash at any speed.
- **A challenge** is every pass of a flight that landed, and its landing. An attempt may make other
  passes too.
- **Turns** go round. A setter has two tries to land, and then loses the turn without a letter.
  Everyone else gets one attempt. The contest ends when you're out, or all your rivals are.
- **Rivals** differ in weight, which the air knows, and in skill, which only affects their steering.

## What's proved

- **Nobody gains height for free.** On every tick of every flight, the energy of height and speed
  together goes down, and any climb costs speed. No flight gets 2 m above the perch.
- **Everyone flies under the same air rules.** A flight only moves by one function, which is given
  the controls and the squirrel's weight, and not who it is. How that function turns and slows a
  squirrel is only tested.
- **A challenge comes from a completed flight.** Its passes and landing are exactly those that the
  flight recorded, the flight landed slowly enough, and that same flight would meet it. Noticing
  each pass, trunk and bough on the way is only tested.
- **Any flight that matches the list succeeds,** and no other does. It has to have the same landing,
  and the listed passes in their order.
- **A miss costs the squirrel who missed one letter,** and nothing else changes anyone's letters.
  Everyone who's still in is given each line in turn, except its setter, and nobody who's out is
  given a turn.

That the contest is handed a finished flight by the right squirrel is checked on every call.

## What's only tested

Besides the above: the rivals' steering and the lines that they invent, when a contest is over and
who has won, the dots and cues, the words, the map, the controls, and that a trunk and a curtain are
drawn where the rules have them. One page test wins a whole contest with the keys alone, and another
loses one. The sounds are played in those tests, but nobody has listened to them, and the difficulty
was tuned with scripted players.

## The code

| In site/src | Has |
|-|-|
| rules/ | Energy, the air, woods, flights, challenges and the contest, with all the claims |
| rivals/ | How a rival plans a course and steers along it |
| play/ | The game's state, input, sound and words |
| scene/ | The camera, and everything that's painted on the canvas |
| views/ | The menu, and the panels over the canvas |

The page uses Stet's look, icons and dialogs. It leaves widgets/shortcuts, which runs a command on a
press, because flying needs to know which keys are held. It leaves extra/data_table, because the
standings are a list of at most four squirrels in a fixed order, with nothing to sort or filter.
