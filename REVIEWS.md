# Reviews

## 2027-01-09

I read the rules, the state and the views, and played the built page in Chromium with keys, a mouse
and simulated touch, from 320 to 1280 px wide. I tried double and held presses, reloads, a full book,
odd and huge links, two and three tabs, a frozen tab, blocked storage, and 480 random steps. Of 12,000
random flights, the 2,333 that landed all came back whole from a link, a replay and a kept contest.
I found no panic and no wrong verdict. I didn't try another browser or a real phone.

### Bugs

1. **On a touch screen, Pause does nothing while another finger is down.**
   - Input: at 390 by 664, start the contest in Bluebell Ride, land on the oak, and go on until you
     have to match Pip's line. Leap, keep one finger on the wood or on Flare, and tap Pause with
     another. Then lift both.
   - Right answer: the flight pauses. README.md gives the pause button as the way to pause by touch,
     and a player in the air usually has a thumb down. "Back to the perch" does take such a tap.
   - What it did: the flight went on with no dialog, and ended in "You missed, and took the T". With
     no other finger down, the same tap pauses. Leap is ignored too, while a finger is aiming.
2. **On a Dvorak keyboard, P goes back to the perch in place of pausing, and R does nothing.**
   - Input: start a contest, leap, and press R and then P. I sent the events that Dvorak gives: key
     "r" with code KeyO, and key "p" with code KeyR. Colemak has its P in that place too.
   - Right answer: R goes back and P pauses, as README.md says. The help on the screen names R too.
   - What it did: R did nothing. P threw the flight away and used up the try, with "One more try to
     set a line". On an attempt P did nothing, and the key that paused was L.

### For the owner to decide

README.md allows all of these but the last. I saw each one, except where it says otherwise.

- **A small change to the air deletes starred lines for good.** I starred 20 rivals' lines, and
  opened the book in a build whose drag was 0.141 in place of 0.14. It dropped 7 as damaged, and
  going back to the old build didn't bring them back. Should such entries be kept, though unreadable?
- **An old tab can delete a newer contest.** I left a Bluebell Ride contest open, started one in Moth
  Wood in a second tab, and closed that. "Give up the contest" in the first tab then removed the Moth
  Wood contest, with no question or notice. A friend's link often opens a second tab.
- **Just opening a link can push a line out of a full book.** The page only says "It's in your line
  book", and doesn't mention the unstarred line that it dropped.
- **"Back to the perch" is narrower in a contest than its ticket asks,** since it only works on a
  first try at setting. It then uses up that try, and nothing warns a touch player of that.
- **An edit to the kept contest can take a letter away** without being noticed.
- **An honest link may be refused in another browser.** I had no other browser to try.
- **At 568 by 320, the perch's card covers the squirrel,** and the last two steps of a line of seven.
