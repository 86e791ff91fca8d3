// Says what the guides on the stage mean, and how to use them.
pub view Legend() {
  <ul aria-label="How to use the guides">
    <li>
      <i class="point"></i>
      "Drag a point to bend the path, a + to add one, or the whole line."
    </li>
    <li><i class="blocked"></i>"Letters stay out. Drag it, or click it and pull a corner."</li>
    <li><i class="nudged"></i>"This letter was moved along to avoid a collision."</li>
    <li class="keys">
      <span>
        <kbd>"Arrows"</kbd>
        " nudge, "
        <kbd>"Delete"</kbd>
        " removes, "
        <kbd>"Esc"</kbd>
        " cancels a drag."
      </span>
    </li>
  </ul>
}
