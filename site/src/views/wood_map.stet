// The wood from above, in meters, with the leaping trunk at the bottom.
import ../play/game
import ../rules/air { Glider }
import ../rules/challenge { Challenge, mark_landing, mark_pass }
import ../rules/flight { Flight }
import ../rules/wood { Tree }
import ../scene/coat { coat_of }

pub view WoodMap() {
  live flight = game.turn.flight
  live heading = if game.turn.phase == :perched { game.turn.aim } else { @flight.glider.heading }

  <div class="map panel">
    <svg viewBox="-27 -95 54 100" role="img" aria-label="A map of the wood">
      <g transform="scale(1 -1)">
        if game.turn.challenge is some(challenge) { <Route challenge={challenge}/> }
        <Track flight={@flight} is_guide={false}/>
        for tree in game.wood.trees() key tree.species { <Trunk tree={tree}/> }
        <path
          class="flyer"
          d="M0 2.6 L1.9 -1.8 L0 -0.8 L-1.9 -1.8 Z"
          transform="translate({@flight.glider.x} {@flight.glider.z}) rotate({-@heading.to_degrees()})"
        />
      </g>
    </svg>
  </div>
}

pub view Trunk(tree: Tree) {
  if tree.limb() is not none {
    <line class="bough" x1={tree.x} y1={tree.z} x2={tree.outer_edge(:under)} y2={tree.z}/>
  }
  <circle class="trunk" cx={tree.x} cy={tree.z} r={tree.radius + 0.5}/>
}

view Route(challenge: Challenge) {
  live target = game.wood.tree(challenge.line.landing)

  for pass in challenge.line.passes key pass.tree {
    tree = game.wood.tree(pass.tree)
    <line
      class="curtain {mark_pass(pass, game.turn.flight).name}"
      x1={tree.x}
      y1={tree.z}
      x2={tree.outer_edge(pass.way)}
      y2={tree.z}
    />
  }
  <circle
    class="target {mark_landing(challenge.line, game.turn.flight).name}"
    cx={@target.x}
    cy={@target.z}
    r="3.2"
  />
  <Track flight={challenge.flight} is_guide={true}/>
}

pub view Track(flight: Flight, is_guide: Bool) {
  live scarf = coat_of(flight.squirrel).scarf.for_markup()

  <polyline
    class={if is_guide { "guide" } else { "track" }}
    points={points(flight)}
    stroke="{@scarf}"
  />
}

fn points(flight: Flight) -> Text {
  var corners = List<Text>()
  for tick in 0..flight.trail.size by 10 { corners.push(corner(flight.trail[tick])) }
  corners.push(corner(flight.glider))
  corners.join(" ")
}

fn corner(glider: Glider) -> Text { "{glider.x.to_fixed(2)},{glider.z.to_fixed(2)}" }
