// Contests that are under way, for the page tests to carry on.
import test_tabs { BrowserTab, css }
import ../play/kept { Kept }
import ../rivals/plan { pilot_for }
import ../rules/contest { Contest }
import ../rules/flight { Flight }
import ./flying { coast, fly_to }
import ./playing { letters, open_game, reload_and_carry_on }

// A try at a new line, with more passes than the straight one.
pub fn daring_flight(contest: Contest) -> Flight {
  pilot_for(:sorrel, contest.wood, none, contest.used.size, used: contest.used)
    .fly(contest.wood, contest.up_next())
}

// Bramble sets lines that the others miss, until the player has this many letters. Then Pip sets
// the straight line, which Bramble misses.
pub fn facing_pips_line(taken: Int) -> Contest {
  var contest = Contest(:bluebell_ride, [:pip, :bramble])
  while contest.setter != 1 or contest.flyer != 0 {
    flyer = contest.up_next()
    _ = contest.judge(match (flyer, contest.challenge) {
      (:pip, none) if contest.entrants[0].letters == taken => fly_to(:oak, :pip)
      (:bramble, none) => daring_flight(contest)
      else => coast(flyer)
    })
  }

  contest
}

pub fn open_with(contest: Contest) -> BrowserTab {
  tab = open_game()
  tab.store(:local, "contest", Kept(contest, :not_begun).write())
  reload_and_carry_on(tab)
  tab
}

// The card, the scores, the list, and the map's curtains and paths.
pub fn everything_shown(tab: BrowserTab) -> List<Text> {
  var shown = tab.texts(css(".overlay :is(h2, p, .words, .scores b)")) + letters(tab)
  for i in 1..=tab.count(css(".curtain")) {
    for name in ["x1", "x2", "y1"] {
      shown.push(
        tab.attribute(css(".curtain:nth-of-type({i})"), name) else panic("no such curtain")
      )
    }
  }

  shown + [".guide", ".track"].filter_map(path => tab.attribute(css(path), "points"))
}
