// A puzzle in which each drinking giraffe is a triangle of pegs.
import icons { Icon }
import widgets/toasts { ToastList }
import widgets/tooltips { Tooltips }
import ./board { Board }
import ./chooser { Chooser }
import ./commands
import ./game
import ./panel { Notebook, Status, Tools }
import ./rules { Help }

view Page() {
  var is_helping = false

  <div
    class="savanna hour-{game.id.level.name}"
    class.dark={game.id.level == :night}
    class.light={game.id.level != :night}
    on.keydown={commands.hear(event)}
  >
    <header class="masthead">
      <h1>"Giraffes " <i>"at the"</i> " Waterhole"</h1>
      <Chooser/>
      <button
        class="icon help"
        aria-label="How to play"
        data-tip="How to play"
        on.click={@is_helping = true}
      >
        <Icon name={icons.circle_help}/>
      </button>
    </header>
    <main>
      <Board/>
      // This takes the focus from a control that goes, so that Tab carries on from here.
      <aside tabindex="-1"><Status/><Tools/><Notebook/></aside>
    </main>
    <Tooltips/>
    <ToastList/>
    if @is_helping { <Help on.close={@is_helping = false}/> }
  </div>
}
