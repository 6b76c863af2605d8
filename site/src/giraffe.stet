// A drinking giraffe, seen from above.
import math { tau }
import ./geometry { Stance }
import ./point { Point, at, corners }
import ./words

// A giraffe is drawn with its muzzle at the origin and its tail straight down, and is then turned
// to fit its triangle. Its neck and legs stretch to reach the corners.
data Build { degrees: F64, length: F64, spread: F64, scale: F64 }

fn Build.of_stance(stance: Stance) -> Build {
  (muzzle, left) = (Point.of_peg(stance.muzzle), Point.of_peg(stance.left))
  middle = left.toward(Point.of_peg(stance.right), 0.5)
  length = muzzle.distance(middle)
  Build {
    degrees: (muzzle.x - middle.x).atan2(middle.y - muzzle.y) * 360.0 / tau,
    length,
    spread: left.distance(middle),
    scale: min(length / 170.0, (length / 290.0).clamp(0.66, 1.08)),
  }
}

fn Build.shoulders(self) -> F64 { @length - 66.0 * @scale }

// However small the giraffe, its number is drawn at `least_tag_scale` or more.
pub view Giraffe(stance: Stance, is_faint: Bool = false, least_tag_scale: F64 = 0.66) {
  live build = Build.of_stance(stance)
  live number = words.area(stance.half_squares())
  live tag_scale = max(1.0, least_tag_scale / @build.scale)

  <g class="giraffe" class.faint={is_faint} aria-hidden="true">
    <polygon class="ground" points={corners(stance)}/>
    <g transform="{at(stance.muzzle)} rotate({@build.degrees})">
      <circle class="ripple" r="50"/>
      <circle class="ripple second" r="50"/>
      <g class="animal">
        for side in [-1, 1] { <g transform="scale({side} 1)"><Leg build={@build}/></g> }
        <g transform="translate(0 {@build.shoulders()}) scale({@build.scale})">
          <Body/>
          <Neck length={@build.shoulders() / @build.scale}/>
          <g transform="translate(0 46) rotate({-@build.degrees}) scale({@tag_scale})">
            <circle class="tag" r="23"/>
            <text class.long={@number.char_count() > 2}>{@number}</text>
          </g>
        </g>
      </g>
    </g>
  </g>
}

view Leg(build: Build) {
  shoulder = Point { x: 20.0 * build.scale, y: build.shoulders() + 10.0 * build.scale }
  hoof = Point { x: build.spread, y: build.length }
  straight = shoulder.toward(hoof, 0.55)
  knee = Point { x: straight.x + 4.0, y: straight.y - 15.0 * build.scale }
  thigh = "M{shoulder.text()} {knee.text()}"
  shin = "M{knee.text()} {hoof.text()}"

  <path class="limb-edge" d={shin} stroke-width={9.0 * build.scale + 6.0}/>
  <path class="limb-edge" d={thigh} stroke-width={15.0 * build.scale + 6.0}/>
  <path class="shin" d={shin} stroke-width={9.0 * build.scale}/>
  <path class="thigh" d={thigh} stroke-width={15.0 * build.scale}/>
  <circle class="hoof" cx={hoof.x} cy={hoof.y} r="12"/>
}

view Body() {
  <g transform="translate(0 92)">
    <g class="tail">
      <path class="limb-edge" d="M0 0v20" stroke-width="5"/>
      <path class="dark" d="M0 14q-11 14 0 27q11-13 0-27Z"/>
    </g>
  </g>
  <path
    class="hide"
    d="M0-16C26-16 38 4 37 30C36 50 36 62 32 74C27 92 12 97 0 97C-12 97-27 92-32 74C-36 62-36 50-37 30C-38 4-26-16 0-16Z"
  />
}

// The shoulders are at the origin here, and the muzzle ends up `length` in front of them.
view Neck(length: F64) {
  nape = 52.0 - length

  <g class="neck">
    <path class="hide" d="M-23 2Q-13-28-10 {nape}H10Q13-28 23 2"/>
    <path class="mane" d="M0 12V{nape}"/>
  </g>
  <g transform="translate(0 {-length})">
    <g class="head" style.--raised="{(length - 52.0) * 0.7}px"><Head/></g>
  </g>
}

view Head() {
  for side in [-1, 1] {
    <path class="plain" transform="scale({side} 1)" d="M14 44Q32 36 46 50Q30 62 13 55Z"/>
  }
  <path
    class="plain"
    d="M0-14C11-14 13-4 12 8C13 20 21 30 20 44C19 58 9 64 0 64C-9 64-19 58-20 44C-21 30-13 20-12 8C-13-4-11-14 0-14Z"
  />
  <path class="nose" d="M0-12C9-12 11-4 10 6Q0 12-10 6C-11-4-9-12 0-12Z"/>
  <ellipse class="blaze" cy="30" rx="5" ry="12"/>
  for side in [-1, 1] {
    <g transform="scale({side} 1)">
      <ellipse class="dark" cx="4.5" cy="-4" rx="1.8" ry="3.2"/>
      <ellipse class="dark" cx="15" cy="33" rx="3.6" ry="5"/>
      <path class="horn" d="M7 48 10 64"/>
      <circle class="dark" cx="10.5" cy="67" r="5"/>
    </g>
  }
}

// The patches that every giraffe on the page is painted with. It has to be drawn once.
pub view CoatPattern() {
  <pattern id="coat" width="48" height="48" patternUnits="userSpaceOnUse">
    <rect class="coat" width="48" height="48"/>
    <path
      class="patches"
      d="M4 3 17 2 20 13 11 19 2 14ZM25 3 37 4 44 2 45 14 34 18 26 13ZM3 22 10 26 11 36 3 44ZM17 24 23 19 31 24 29 33 18 33ZM37 24 45 21 45 33 36 32ZM11 44 17 39 26 39 24 45ZM33 38 44 39 43 45 31 45Z"
    />
  </pattern>
}
