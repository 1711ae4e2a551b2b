// The chalk marks, which lie over the street and are no part of the scene.
import ../rules/layout { Point }

// `points` has one moth's for each mark, or is empty. `scale` is the street's zoom, which the tags
// undo so as to stay the same size.
pub view ChalkMarks(marks: [Point], points: [Int], scale: F64) {
  live tags = tag_places(marks)

  <div class="chalk" aria-hidden="true">
    for at, mark in marks key at {
      <div
        class="mark"
        style.left="{100.0 * F64(mark.x) / F64(layout.width)}%"
        style.top="{100.0 * F64(mark.y) / F64(layout.height)}%"
      >
        <span class.above={@tags[at].1 < mark.y} style.scale={1.0 / scale}>
          <b>"{at + 1}"</b>
          if points.get(at) is some(own) { <small>"{own}"</small> }
        </span>
      </div>
    }
  </div>
}

// About where each tag's middle is. It goes below its mark, unless it would cover fewer above. The
// sizes are those of a tag on a phone, in the street's pixels.
fn tag_places(marks: [Point]) -> List<(Int, Int)> {
  var places = List<(Int, Int)>()
  for mark in marks {
    covered = [mark.y + 40, mark.y - 40].map(middle => {
      places.count(((x, y)) => (x - mark.x).abs() < 120 and (y - middle).abs() < 42)
    })

    places.push((mark.x, if covered[1] < covered[0] { mark.y - 40 } else { mark.y + 40 }))
  }

  places
}
