// The contest that each wood holds, from the easiest to the hardest.
import ../rivals/rival { Rival }
import ../rules/squirrel { Squirrel }
import ../rules/wood { Wood }

pub data Meet { title: Text, level: Text, rivals: List<Rival> }

pub fn meet_in(wood: Wood) -> Meet {
  match wood {
    :bluebell_ride => Meet { title: "Bluebell Ride", level: "Gentle", rivals: [:pip, :bramble] }
    :amber_hollow => Meet {
      title: "Amber Hollow",
      level: "Tricky",
      rivals: [:tansy, :conker, :pip],
    }
    :moth_wood => Meet { title: "Moth Wood", level: "Fiendish", rivals: [:wisp, :sorrel, :conker] }
  }
}

pub fn rivals_in(wood: Wood) -> List<Squirrel> {
  claim not result.is_empty() and not result.has(:you)

  meet_in(wood).rivals.map(rival => rival.squirrel)
}
