import ./board { Board }
import ./levels { PuzzleId }
import ./setter

live puzzle = setter.set(PuzzleId { level: :dawn, number: 1 })

view Page() {
  <div class="savanna light dawn">
    <header><h1>"Giraffes at the Waterhole"</h1></header>
    <main><Board bank={@puzzle.bank}/></main>
  </div>
}
