// The shared puzzles that are begun or solved.
import icons { Icon }
import widgets/dialog
import ./bank { Bank }
import ./geometry { Peg }
import ./link
import ./navigation
import ./saves
import ./scene
import ./shelf { Entry }

pub view SharedList(on.close) {
  <dialog.Dialog class="shared-list" aria-label="Shared puzzles" on.close={on.close()}>
    // This takes the focus from a row that's forgotten.
    <div class="words" tabindex="-1">
      <h2>"Shared puzzles"</h2>
      if saves.shelf.entries.is_empty() {
        <p class="muted">"None yet. A puzzle from a link is listed here once you've begun it."</p>
      } else {
        <ol>
          for i, entry in saves.shelf.entries key entry.code {
            <Row entry={entry} place={i + 1} on.open={on.close()}/>
          }
        </ol>
      }
    </div>
    <footer><button on.click={on.close()}>"Close"</button></footer>
  </dialog.Dialog>
}

view Row(entry: Entry, place: Int, on.open) {
  bank = link.bank_in(entry.code) else return
  title = "{bank.clues.size.with_noun("giraffe", "giraffes")}, {bank.side} by {bank.side}"
  stage = if entry.is_solved { "solved" } else { "begun" }

  <li>
    <button
      class="plain open"
      aria-label="Open puzzle {place}: {title}, {stage}"
      aria-current={if scene.source == some(:shared(entry.code)) { "true" }}
      on.click={
        navigation.open(:shared(entry.code))
        on.open()
      }
    >
      <Thumbnail bank={bank}/>
      <span>{title}<small class="muted">{stage}</small></span>
      if entry.is_solved { <span class="tick"><Icon name={icons.check}/></span> }
    </button>
    <button
      class="small"
      aria-label="Forget puzzle {place}"
      on.click={navigation.forget(entry.code)}
    >
      "Forget"
    </button>
  </li>
}

view Thumbnail(bank: Bank) {
  <svg class="thumbnail" viewBox="-1 -1 {bank.side + 1} {bank.side + 1}" aria-hidden="true">
    <path class="pegs" d={dots(bank.pegs())}/>
    <path class="water" d={dots(bank.water)}/>
    <path class="rocks" d={dots(bank.rocks)}/>
    <path class="muzzles" d={dots(bank.clues.map(clue => clue.muzzle))}/>
  </svg>
}

// A line of no length is drawn as its cap.
fn dots(pegs: [Peg]) -> Text { pegs.map(peg => "M{peg.x} {peg.y}h0").join("") }
