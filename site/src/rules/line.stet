// A line is an ordered list of passes and a landing.
import json { Json }

// No wood has two trees of one species, so a species names a tree.
pub type Species =
  | alder
  | ash
  | aspen
  | beech
  | birch
  | cedar
  | cherry
  | elm
  | larch
  | lime
  | maple
  | oak
  | pine
  | rowan
  | spruce
  | willow

pub Species is Json

// Left and right are as seen from the leaping trunk. Over and under are about the tree's bough.
pub type Way = left | right | over | under
pub Way is Json

pub data Pass is Json { way: Way, tree: Species }

pub fn Pass.words(self) -> Text {
  match @way {
    :left | :right => "{@way.name} of the {@tree.name}"
    :over | :under => "{@way.name} the {@tree.name} bough"
  }
}

pub data Line is Json { passes: List<Pass>, landing: Species }

pub fn Line.words(self) -> Text {
  if @passes.is_empty() { return "straight onto the {@landing.name}" }
  "{@passes.map(pass => pass.words()).join(", ")} and onto the {@landing.name}"
}

pub fn Line.mentions(self, tree: Species) -> Bool {
  @landing == tree or @passes.any(pass => pass.tree == tree)
}

// Whether crossing out some of `flown` can leave just `wanted`. This tries every way to do that.
pub spec fn occurs_in(wanted: [Pass], flown: [Pass]) -> Bool {
  if wanted.is_empty() { return true }
  if flown.is_empty() { return false }
  occurs_in(wanted, flown[1..]) or (wanted[0] == flown[0] and occurs_in(wanted[1..], flown[1..]))
}

// A flown line matches if it makes these passes in this order, and has the same landing. Other
// passes on the way do no harm.
pub fn Line.is_matched_by(self, flown: Line) -> Bool {
  claim result == (@landing == flown.landing and occurs_in(@passes, flown.passes))

  // An exact copy is never refused, and a pass is never excused.
  claim if flown == self { result }
  claim if result {
    every pass in @passes { flown.passes.has(pass) }
  }

  @landing == flown.landing and are_made_in_order(@passes, flown.passes)
}

fn are_made_in_order(wanted: [Pass], flown: [Pass]) -> Bool {
  claim result == occurs_in(wanted, flown)
  claim if wanted == flown { result }
  claim if result {
    every pass in wanted { flown.has(pass) }
  }

  if wanted.is_empty() { return true }
  if flown.is_empty() { return false }
  if wanted[0] != flown[0] { return are_made_in_order(wanted, flown[1..]) }

  // Nothing is lost by counting a pass at its first chance.
  proof rest_occurs(wanted, flown[1..])
  are_made_in_order(wanted[1..], flown[1..])
}

proof fn rest_occurs(wanted: [Pass], flown: [Pass]) {
  require wanted.size > 0
  claim if occurs_in(wanted, flown) { occurs_in(wanted[1..], flown) }

  if flown.size > 0 { rest_occurs(wanted, flown[1..]) }
}
