// What a solved puzzle earns: a flight of egrets, and something to know about giraffes.
import icons { Icon }
import ./game
import ./levels { PuzzleId, puzzles_per_level }
import ./navigation
import ./saves
import ./scene

const facts: List<Text> = [
  "A giraffe's neck is too short to reach the ground, which is why it spreads its legs to drink.",
  "A giraffe's neck has seven bones, just as yours does.",
  "No two giraffes have the same pattern of patches.",
  "A group of giraffes is called a tower.",
  "A giraffe can go for days without drinking, on the water in the leaves that it eats.",
  "A giraffe's tongue is about 45 centimeters long, and can grip a twig.",
  "A newborn giraffe is about as tall as a grown person.",
  "The knobs on a giraffe's head are called ossicones.",
  "A walking giraffe swings both legs on one side, and then both on the other.",
  "Giraffes hum at night.",
  "The giraffe's closest living relative is the okapi.",
]

pub view Finale() {
  <section class="finale">
    if scene.id is some(id) {
      <LevelFinale id={id}/>
    } else {
      <h2>"The shared puzzle is solved!"</h2>
      <blockquote>{facts[game.bank.water.size % facts.size]}</blockquote>
    }
  </section>
}

view LevelFinale(id: PuzzleId) {
  live level = id.level

  <h2>"{id.title()} is solved!"</h2>
  <p class="muted">
    "That's {saves.progress.solved_count(@level)} of the {puzzles_per_level} {@level.title} puzzles."
  </p>
  <blockquote>{facts[(id.number - 1 + 3 * Int(@level)) % facts.size]}</blockquote>
  if saves.progress.next_after(id) is some(next) {
    <button class="primary" on.click={navigation.open(:numbered(next))}>
      "Next: {next.title()}"<Icon name={icons.arrow_right}/>
    </button>
  } else {
    <p>"You've solved every puzzle, from dawn to night."</p>
  }
}

// They cross a board of this size once, in a V.
pub view Egrets(span: Int) {
  <g class="flock" style.--span="{span}px" aria-hidden="true">
    for place in -3..=3 {
      <g
        transform="translate({place * 105} {place.abs() * 65})"
        style.--beat="{place * 130 - 400}ms"
      >
        <g class="shadow"><Egret/></g>
        <g class="bird"><Egret/></g>
      </g>
    }
  </g>
}

view Egret() {
  <path class="wings" d="M0-8Q24-26 58 2Q26-2 0 14Q-26-2-58 2Q-24-26 0-8Z"/>
  <path d="M0-44Q5-30 3-18Q12 4 0 36Q-12 4-3-18Q-5-30 0-44Z"/>
}
