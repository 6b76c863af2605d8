// Shows a hint, in words and on the board.
import ./game
import ./hints { Hint }
import ./point { corners }
import ./words

pub fn explanation(hint: Hint) -> Text {
  here = hint.stance.muzzle.name()
  match hint.reason {
    :misplaced => "The giraffe at {here} fits, but the rest of the herd can't all fit round it."
    :wrongly_crossed_out => "The giraffe at {here} needs a stance that you've crossed out."
    :last_stance => "The giraffe at {here} has only one stance left. Can you find it?"
    :crowds_out(stances) => {
      neighbor = stances[0].muzzle.name()
      "If the giraffe at {here} stood on {words.hooves(hint.stance)}, the one at {neighbor} would have nowhere to stand."
    }
  }
}

pub table remedy(reason: hints.Reason) -> Str {
  :misplaced           => "Lift it"
  :wrongly_crossed_out => "Bring it back"
  :last_stance         => "Show me"
  :crowds_out(_)       => "Cross it out"
}

// The stance that's ruled out, over the neighbor's stances that it would block.
pub view HintLines() {
  hint = game.hint else return
  :crowds_out(blocked) = hint.reason else return

  <g aria-hidden="true">
    for stance in blocked key words.stance_name(stance) {
      <polygon class="crowded" points={corners(stance)}/>
    }
    <polygon class="crowding" points={corners(hint.stance)}/>
  </g>
}
