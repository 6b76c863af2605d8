// The controls that open another puzzle.
import icons { Icon }
import widgets/dialog
import ./levels { Level, puzzles_per_level }
import ./navigation
import ./saves
import ./scene
import ./shared_list { SharedList }

pub view Chooser() {
  var is_listing = false
  var is_listing_shared = false

  <nav aria-label="Puzzles">
    <div class="segmented">
      for level in Level.all {
        <button aria-pressed={level == scene.level} on.click={navigation.open_level(level)}>
          <LevelIcon level={level}/>{level.title}
        </button>
      }
    </div>
    if scene.id is some(id) {
      <button aria-label="No. {id.number}, choose a puzzle" on.click={@is_listing = true}>
        "No. {id.number}"<Icon name={icons.chevron_down}/>
      </button>
    } else {
      <b class="place">
        if scene.is_setting { "Your draft" } else { "Shared puzzle" }
      </b>
    }
  </nav>
  <button class="own" aria-pressed={scene.is_setting} on.click={navigation.open_draft()}>
    "Set your own"
  </button>
  <button class="own" on.click={@is_listing_shared = true}>"Shared puzzles"</button>
  if @is_listing_shared { <SharedList on.close={@is_listing_shared = false}/> }
  if @is_listing and scene.level is some(level) {
    <PuzzleList level={level} on.close={@is_listing = false}/>
  }
}

view LevelIcon(level: Level) {
  <Icon
    name={match level {
      :dawn => icons.sunrise
      :noon => icons.sun
      :dusk => icons.sunset
      :night => icons.moon
    }}
  />
}

view PuzzleList(level: Level, on.close) {
  <dialog.Dialog aria-label="Choose a puzzle" on.close={on.close()}>
    <h2>"{level.title} puzzles"</h2>
    <p class="muted">
      "{level.blurb} You've solved {saves.progress.solved_count(level)} of {puzzles_per_level}."
    </p>
    <div class="numbers">
      for id in level.puzzles() key id.number {
        stage = saves.progress.stage(id)
        <button
          class="stage-{stage.name}"
          aria-label={if stage == :fresh { id.title() } else { "{id.title()}, {stage.name}" }}
          aria-current={if id == scene.id { "true" }}
          autofocus={id == scene.id}
          on.click={
            navigation.open(:numbered(id))
            on.close()
          }
        >
          {id.number}
          if stage == :solved { <Icon name={icons.check}/> }
          if stage == :begun { <Icon name={icons.pencil}/> }
        </button>
      }
    </div>
    <footer><button on.click={on.close()}>"Close"</button></footer>
  </dialog.Dialog>
}
