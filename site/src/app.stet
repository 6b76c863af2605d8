import ./board { Board }
import ./panel { Status }

view Page() {
  <div class="savanna light dawn">
    <header><h1>"Giraffes at the Waterhole"</h1></header>
    <main>
      <Board/>
      <aside><Status/></aside>
    </main>
  </div>
}
