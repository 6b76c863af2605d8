// The guides that are drawn while a stance is being picked.
import ./editor
import ./game
import ./geometry { Peg, Stance, squared_distance }
import ./point { Point, at, corners }
import ./scene
import ./words

pub view Aim(muzzle: Peg, first_hoof: Peg?) {
  target = if scene.pointed is some(peg) and is_free(peg) { some(peg) } else { none }

  <g class="aim" aria-hidden="true">
    if first_hoof is some(first) {
      <Compass muzzle={muzzle} hoof={first}/>
      <Reach from={muzzle} to={first}/>
      if target is some(second) and Stance.joining(muzzle, first, second) is some(stance) {
        <Trial stance={stance}/>
      }
      <circle class="first-hoof" r="16" transform={at(first)}/>
    } else if target is some(peg) {
      <Reach from={muzzle} to={peg}/>
      <circle class="next-hoof" r="15" transform={at(peg)}/>
    }
  </g>
}

fn is_free(peg: Peg) -> Bool { scene.bank.is_dry(peg) and not scene.bank.rocks.has(peg) }

view Reach(from: Peg, to: Peg) {
  <path class="reach" d="M{Point.of_peg(from).text()} {Point.of_peg(to).text()}"/>
}

// A circle through the first hoof, with a ring on each peg that's just as far from the muzzle.
view Compass(muzzle: Peg, hoof: Peg) {
  live twins = scene.bank.pegs().filter(
    peg => peg != hoof
      and squared_distance(muzzle, peg) == squared_distance(muzzle, hoof)
      and is_free(peg)
  )

  <circle
    class="compass"
    transform={at(muzzle)}
    r={Point.of_peg(muzzle).distance(Point.of_peg(hoof))}
  />
  for peg in @twins key peg.name() { <circle class="twin" r="22" transform={at(peg)}/> }
}

// The triangle that a press would make, with its measure.
view Trial(stance: Stance) {
  middle = Point.of_peg(stance.left).toward(Point.of_peg(stance.right), 0.5)

  <g class="trial" class.fits={fits(stance)}>
    <polygon points={corners(stance)}/>
    <g transform="translate({middle.toward(Point.of_peg(stance.muzzle), 0.2).text()})">
      <rect x="-68" y="-23" width="136" height="46" rx="23"/>
      <text>
        if stance.is_even() { "area {words.area(stance.half_squares())}" } else { "uneven" }
      </text>
    </g>
  </g>
}

fn fits(stance: Stance) -> Bool {
  if scene.is_setting { return editor.has_room_for(stance) }
  giraffe = game.selected else return false
  is_allowed = game.bank.allows(game.bank.clues[giraffe], stance)
  is_allowed and (game.is_penciling or game.herd.obstacle(giraffe, stance) is none)
}
