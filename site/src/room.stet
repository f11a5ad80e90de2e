// Takes up the room that its longest wording would, so what's below stays put as the words change.
pub view Room(longest: Str, children: view()) {
  <span class="room" data-longest={longest}><span>children()</span></span>
}
