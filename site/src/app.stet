import ./board { Board }
import ./chooser { Chooser }
import ./commands
import ./panel { Notebook, Status, Tools }

view Page() {
  <div class="savanna light dawn" on.keydown={commands.hear(event)}>
    <header><h1>"Giraffes at the Waterhole"</h1><Chooser/></header>
    <main>
      <Board/>
      <aside><Status/><Tools/><Notebook/></aside>
    </main>
  </div>
}
