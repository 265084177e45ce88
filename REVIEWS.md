# Reviews

## 2027-01-09

I read the rules, the state and the views, and played the built page in Chromium with keys, a mouse
and simulated touch, from 320 to 1280 px wide. I tried double and held presses, reloads, a full book,
odd and huge links, two and three tabs, a frozen tab, blocked storage, and 480 random steps. Of 12,000
random flights, the 2,333 that landed all came back whole from a link, a replay and a kept contest.
I found no panic and no wrong verdict. I didn't try another browser or a real phone.

### Bugs

1. **On a touch screen, Pause does nothing while another finger is down.**
   - Input: at 390 by 664, start the contest in Bluebell Ride, land on the oak, and go on until you
     have to match Pip's line. Leap, keep one finger on the wood or on Flare, and tap Pause with
     another. Then lift both.
   - Right answer: the flight pauses. README.md gives the pause button as the way to pause by touch,
     and a player in the air usually has a thumb down. "Back to the perch" does take such a tap.
   - What it did: the flight went on with no dialog, and ended in "You missed, and took the T". With
     no other finger down, the same tap pauses. Leap is ignored too, while a finger is aiming.
2. **On a Dvorak keyboard, P goes back to the perch in place of pausing, and R does nothing.**
   - Input: start a contest, leap, and press R and then P. I sent the events that Dvorak gives: key
     "r" with code KeyO, and key "p" with code KeyR. Colemak has its P in that place too.
   - Right answer: R goes back and P pauses, as README.md says. The help on the screen names R too.
   - What it did: R did nothing. P threw the flight away and used up the try, with "One more try to
     set a line". On an attempt P did nothing, and the key that paused was L.

### For the owner to decide

README.md allows all of these but the last. I saw each one, except where it says otherwise.

- **A small change to the air deletes starred lines for good.** I starred 20 rivals' lines, and
  opened the book in a build whose drag was 0.141 in place of 0.14. It dropped 7 as damaged, and
  going back to the old build didn't bring them back. Should such entries be kept, though unreadable?
- **An old tab can delete a newer contest.** I left a Bluebell Ride contest open, started one in Moth
  Wood in a second tab, and closed that. "Give up the contest" in the first tab then removed the Moth
  Wood contest, with no question or notice. A friend's link often opens a second tab.
- **Just opening a link can push a line out of a full book.** The page only says "It's in your line
  book", and doesn't mention the unstarred line that it dropped.
- **"Back to the perch" is narrower in a contest than its ticket asks,** since it only works on a
  first try at setting. It then uses up that try, and nothing warns a touch player of that.
- **An edit to the kept contest can take a letter away** without being noticed.
- **An honest link may be refused in another browser.** I had no other browser to try.
- **At 568 by 320, the perch's card covers the squirrel,** and the last two steps of a line of seven.

## 2027-01-09, second review

I looked where the first review didn't, in the built page in Chromium: the browser's Back button,
pinch zoom, high contrast, large text, the focus around notices and dialogs, links opened over the
pause, book and link dialogs, cleared site data, a killed browser, a contest kept by an older build,
and two minutes of memory use. Links that I made from my own copy of the air rules were accepted,
one with a line of nine steps. In a scratch test, 1,800 rivals' turns at setting came out the same
watched or skipped, and each of the 770 lines was new and came back from its link. I found no panic
and no wrong verdict. Touch and high contrast were emulated, and I tried no other browser.

### Bugs

1. **In a single tab, the browser's Back button brings back an old contest, which erases the new.**
   - Input: start a contest in Bluebell Ride. In the same tab go to another page, and then to the
     game's address again, as by a bookmark. Start a contest in Moth Wood, answer "Start a new one",
     and play some turns. Press Back twice, leap, and reload.
   - Right answer: the Moth Wood contest is still kept, or the player is asked first. README.md says
     that only winning, losing, giving up or agreeing to start another removes it. Its exception is
     for two open tabs, and here there's one.
   - What it did: Back showed the Bluebell Ride contest that had been given up, and the leap saved
     it over the other with no notice. The menu then offered only Bluebell Ride. It undoes letters
     too: I carried a contest on that way and took T and H, and Back gave me none and the same
     attempt again.
2. **On a phone, a zoom that's made at the menu or in the book gets stuck in play.**
   - Input: at 390 by 664 by touch, pinch the menu to about 1.8 times to read it, and tap "Start the
     contest". Pinch to zoom out again, and leap.
   - Right answer: play starts with the whole screen in view, or a pinch zooms out, as it does in the
     book. README.md gives the Flare and pause buttons as touch controls.
   - What it did: pinching the wood or the card's words left the zoom as it was. Flare, Pause, the
     scores, the list and the map were all off the screen. Even 1.2 times, from a look at a book's
     small map before Fly, hid Pause and the first steps, and dragging didn't move the view. The one
     way out that I found in play was a pinch that began on the card's button.
3. **In high contrast, every score reads THUD.**
   - Input: turn on forced colors, as a Windows contrast theme does, and play a contest until you and
     Bramble have a T and Pip has nothing.
   - Right answer: the letters that have been taken can be told from the rest.
   - What it did: all twelve letters were the same white, so all three squirrels looked out. The
     ring that shows whose turn it is was gone too.

### For the owner to decide

I saw each of these. README.md allows the first two.

- **Pausing doesn't protect an attempt.** I paused just after the leap and quit the browser, and
  carrying on cost a letter. The pause dialog gives no warning, and a phone may close a tab by itself.
- **A killed browser lost a contest** that was under a minute old, with its two letters, and offered
  an earlier one with no notice. The line book lost nothing.
- **"Give up the contest" doesn't ask first,** though starting another does. It's beside "Carry on",
  and it's the only button that leads from an unfinished contest to the menu or the book.
- **Leaving the page in midair and coming Back doesn't pause,** though leaving the window does. My
  attempt flew on at once, and cost a letter.
- **Large text and zoom crowd the screen.** With 24 px text at 360 by 640, the height is cut off and
  Flare covers the speed's dial. At 320 by 200, as with 400% zoom, Leap is off the screen, though
  Space still leaps.
