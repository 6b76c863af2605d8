// A puzzle in which each drinking giraffe is a triangle of pegs.
import icons { Icon }
import widgets/toasts { ToastList }
import widgets/tooltips { Tooltips }
import ./board { Board }
import ./chooser { Chooser }
import ./commands
import ./panel { Notebook, Status, Tools }
import ./help { Help }
import ./scene
import ./workbench { DraftNotes, DraftStatus, DraftTools }

view Page() {
  var is_helping = false
  live hour = scene.level else :noon

  <div
    class="savanna hour-{@hour.name}"
    class.dark={@hour == :night}
    class.light={@hour != :night}
    class.setting={scene.is_setting}
    on.keydown={commands.hear(event)}
  >
    <header class="masthead">
      <h1>"Giraffes " <i>"at the"</i> " Waterhole"</h1>
      <Chooser/>
      <button
        class="icon help"
        aria-label="How to play"
        data-tip="How to play"
        on.click={@is_helping = true}
      >
        <Icon name={icons.circle_help}/>
      </button>
    </header>
    <main>
      <Board/>
      // This takes the focus from a control that goes, so that Tab carries on from here.
      <aside tabindex="-1">
        if scene.is_setting {
          <DraftStatus/><DraftTools/><DraftNotes/>
        } else {
          <Status/><Tools/><Notebook/>
        }
      </aside>
    </main>
    <Tooltips/>
    <ToastList/>
    if @is_helping { <Help on.close={@is_helping = false}/> }
  </div>
}
