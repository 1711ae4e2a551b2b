// The chalk marks, which lie over the street and are no part of the scene.
import ../rules/layout { Point }

// `scale` is the street's zoom, which the tags undo so as to stay the same size.
pub view ChalkMarks(marks: [Point], scale: F64) {
  <div class="chalk" aria-hidden="true">
    for at, mark in marks key at {
      <div
        class="mark"
        style.left="{100.0 * F64(mark.x) / F64(layout.width)}%"
        style.top="{100.0 * F64(mark.y) / F64(layout.height)}%"
      >
        <span style.scale={1.0 / scale}><b>"{at + 1}"</b></span>
      </div>
    }
  </div>
}
