// Shows the shapes that a giraffe of some area can make.
import ./bank { Side }
import ./diagram { Diagram }
import ./shapes
import ./words

pub view FieldGuide(half_squares: Int, side: Side) {
  <section class="field-guide">
    <h3>"Shapes of area {words.area(half_squares)}"</h3>
    <p class="muted">"With the steps from muzzle to hoof, and hoof to hoof. Turn or flip them."</p>
    <ul>
      for i, shape in shapes.with_area(half_squares, side) key i {
        <li>
          <Diagram stance={shape}/>
          for line in shapes.caption(shape) { <small>{line}</small> }
        </li>
      }
    </ul>
  </section>
}
