// The night's moths in a row under the street. Each child is an `<li>` with a tile in it.
pub view Tray(label: Str, children: view()) {
  <ul class="tray" aria-label={label}>children()</ul>
}
