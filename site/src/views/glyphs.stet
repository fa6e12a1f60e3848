// Small pictures that the drawings share. The rope meets each at its origin.

// A hauler who leans to the right, away from the load. The feet are at y = 22.
pub view Hauler() {
  <g class="hauler">
    <path class="legs" d="M -3 22 L 5 13 L 11 6 M 11 6 L 11 14 L 16 22"/>
    <path class="body" d="M 11 5 L 16 -7"/>
    <path class="arm" d="M 15 -6 L 7 -1 L 0 0"/>
    <circle class="face" cx="18" cy="-14" r="4"/>
    <path class="helmet" d="M 12.5 -15.5 a 5.2 5.2 0 1 1 10.2 2 z"/>
  </g>
}

// A patient in a stretcher, head first toward the rope. Its underside is at y = 10.
pub view Stretcher() {
  <g class="stretcher">
    <path class="blanket" d="M -62 0 q -1 -11 5 -9 l 5 2 q 16 -4 27 -3 l 1 10 z"/>
    <circle class="face" cx="-19" cy="-5" r="5"/>
    <path class="basket" d="M -66 -1 h 57 q -1 11 -11 11 h -35 q -10 0 -11 -11 z"/>
    <path class="straps" d="M -50 -7 v 17 M -39 -9 v 19 M -28 -10 v 20 M -10 0 H 0"/>
  </g>
}
