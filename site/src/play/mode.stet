// What's being played.
import ../rules/contest { Contest }
import ./feat { Feat }

pub type Mode =
  // The rivals fly for fun, behind the menu.
  | demonstration
  | contest(Contest)
  | practice
  // These are the Watch and Fly buttons: a replay of a line, and practice against it.
  | watch(Feat, Origin)
  | fly(Feat, Origin)

// Where Watch or Fly was pressed, which is where it leads back to.
pub type Origin = book | link
