// Shows the shapes that a giraffe of some area can make.
import ./bank { Side }
import ./diagram { Diagram }
import ./shapes
import ./words

pub view FieldGuide(half_squares: Int, side: Side) {
  <section class="field-guide">
    <h3>
      "Shapes of area {words.area(half_squares)} " <small class="muted">"turn or flip them"</small>
    </h3>
    <ul>
      for i, shape in shapes.with_area(half_squares, side) key i {
        <li><Diagram stance={shape}/><small>{shapes.strides(shape)}</small></li>
      }
    </ul>
  </section>
}
