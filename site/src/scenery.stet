// The parts of the picture that stay still while a puzzle is played.
import ./bank { Bank }
import ./geometry { Peg }
import ./point { at, step }
import ./shoreline

// The ground, the water and the pegs.
pub view Scenery(bank: Bank) {
  live shore = shoreline.path(bank)
  live pegs = bank.pegs()

  <g aria-hidden="true">
    <clipPath id="water-edge"><path d={@shore} clip-rule="evenodd"/></clipPath>
    <path class="damp" d={@shore}/>
    <path class="mud" d={@shore}/>
    <path class="water" d={@shore}/>
    <path class="shallows" d={@shore}/>
    <path class="foam" d={@shore}/>
    for peg in @pegs key peg.name() { <Decoration bank={bank} peg={peg}/> }
    for peg in @pegs key peg.name() {
      <circle class="peg" class.sunken={not bank.is_dry(peg)} r="7" transform={at(peg)}/>
    }
    for rock in bank.rocks key rock.name() { <Rock peg={rock}/> }
    for i in 0..bank.side {
      <text class="ruler" x={i * step} y="-58">{geometry.column_name(i)}</text>
      <text class="ruler" x="-58" y={i * step}>{i + 1}</text>
    }
  </g>
}

// A number that's different from peg to peg, but the same at each drawing.
fn scatter(peg: Peg) -> Int {
  (peg.x * peg.x * 31 + peg.y * peg.y * 17 + peg.x * peg.y * 7 + peg.x * 13) % 97
}

// Some squares get a tuft of grass or a wavelet, in the middle, where it can't be taken for a peg.
view Decoration(bank: Bank, peg: Peg) {
  if max(peg.x, peg.y) >= bank.side - 1 { return }

  (x, y) = (peg.x, peg.y)
  corners = [peg, Peg { x: x + 1, y }, Peg { x, y: y + 1 }, Peg { x: x + 1, y: y + 1 }]
  dry_corners = corners.count(corner => bank.is_dry(corner))

  if dry_corners == 4 and scatter(peg) % 5 == 0 {
    <path
      class="grass"
      transform={at(peg)}
      d="M44 62q-2-14-13-21M50 62q-2-18 2-30M56 62q3-12 14-17"
    />
  } else if dry_corners == 0 and scatter(peg) % 3 == 0 {
    <path class="wavelet" transform={at(peg)} d="M26 50q8 8 16 0q8 8 16 0q8 8 16 0"/>
  }
}

view Rock(peg: Peg) {
  <g class="rock" transform="{at(peg)} rotate({scatter(peg) % 50 - 25})">
    <path class="rock-shadow" d="M-24 2-10-17 14-19 31 0 28 22 4 32-20 23Z"/>
    <path class="rock-side" d="M-27-5-13-24 11-26 27-8 24 15 1 26-22 17Z"/>
    <path class="rock-top" d="M-20-5-10-18 9-20 17-7 6 6-12 7Z"/>
  </g>
}

// A giraffe that's waiting for its hooves, with the area that it wants.
pub view Muzzle(label: Str, is_selected: Bool) {
  <g class="muzzle" class.selected={is_selected}>
    <circle class="halo" r="52"/>
    for side in [-1, 1] {
      <g transform="scale({side} 1)">
        <path class="ear" d="M26-18Q36-36 52-30Q48-12 30-9Z"/>
        <path class="horn" d="M11-28 14-45"/>
        <circle class="horn-tip" cx="14.5" cy="-47" r="6.5"/>
      </g>
    }
    <circle class="face" r="35"/>
    <text class.long={label.char_count() > 1} class.longest={label.char_count() > 2}>{label}</text>
  </g>
}
