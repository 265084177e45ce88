// A line from above, in meters, with the names of its trees in a column beside it.
import ../rules/challenge { Challenge }
import ../rules/wood { Tree }
import ./wood_map { Track, Trunk }

const name_column = 29.0
const name_height = 7.5

data Name { tree: Tree, z: F64 }

// Each name is level with its tree, or else just clear of the one before.
fn names_for(challenge: Challenge) -> List<Name> {
  var names = List<Name>(), lowest = 0.0
  for species in challenge.line.passes.map(pass => pass.tree) + [challenge.line.landing] {
    tree = challenge.flight.wood.tree(species)
    names.push(Name { tree, z: max(tree.z, lowest) })
    lowest = max(tree.z, lowest) + name_height
  }

  names
}

pub view LineMap(challenge: Challenge) {
  live names = names_for(challenge)
  live landing = @names.last() else panic("a line has a landing")
  live top = @landing.z + 6.0

  <svg
    class="line-map"
    viewBox="-27 {-@top} 84 {@top + 3.0}"
    role="img"
    aria-label="A map of the path, by the {@names.map(name => name.tree.species.name).join(", ")}"
  >
    <g transform="scale(1 -1)">
      <g class="others">
        for tree in challenge.flight.wood.trees() key tree.species {
          if tree.z < @top and not challenge.line.mentions(tree.species) { <Trunk tree={tree}/> }
        }
      </g>
      for name in @names key name.tree.species {
        <polyline
          class="leader"
          points="{name.tree.x},{name.tree.z} 21,{name.tree.z} {name_column - 1.5},{name.z}"
        />
        <Trunk tree={name.tree}/>
      }
      <circle class="landing" cx={@landing.tree.x} cy={@landing.tree.z} r="3.2"/>
      <Track flight={challenge.flight} is_guide={false}/>
    </g>
    for name in @names key name.tree.species {
      <text x={name_column} y={-name.z}>{name.tree.species.name}</text>
    }
  </svg>
}
