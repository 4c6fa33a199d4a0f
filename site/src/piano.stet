// The piano as it appears in the house. It's drawn with its casters at the origin.
import ./game { Gesture }
import ./house { Place }
import ./geometry

pub view Piano(place: Place, gesture: Gesture = :rest, gesture_count: Int = 0) {
  <g
    class="piano"
    style.--x="{geometry.left(place) + 122}px"
    style.--y="{geometry.top(place) + 132}px"
    role="img"
    aria-label="The piano"
  >
    // A new key starts the gesture's animation again.
    <g key={gesture_count} class="body {gesture.name}">
      <ellipse class="shadow" rx="40" ry="3"/>
      <path class="case" d="M -33 -6 V -62 h 66 V -6 Z"/>
      <path
        class="case"
        d="M -37 -62 v -5 h 74 v 5 Z M -38 -34 h 76 v 13 h -4 V -6 h -5 V -21 h -58 V -6 h -5 V -21 h -4 Z"
      />
      <rect class="ivories" x="-34" y="-33" width="68" height="9" rx="1"/>
      <path
        class="ebonies"
        d="M -28 -33 v 5 m 6 -5 v 5 m 11 -5 v 5 m 6 -5 v 5 m 6 -5 v 5 m 11 -5 v 5 m 6 -5 v 5 m 11 -5 v 5"
      />
      <g class="eyes">
        <ellipse cx="-12" cy="-48" rx="7" ry="8"/>
        <ellipse cx="12" cy="-48" rx="7" ry="8"/>
        <circle cx="-10" cy="-47" r="3.6"/>
        <circle cx="14" cy="-47" r="3.6"/>
      </g>
      <path
        class="brass"
        d="M -9 -9 h 5 v 4 h -5 Z M 4 -9 h 5 v 4 h -5 Z M -30 -67 l 2 -4 h 8 l 2 4 Z"
      />
      <circle class="brass" cx="-31" cy="-3.5" r="3.8"/>
      <circle class="brass" cx="31" cy="-3.5" r="3.8"/>
      <rect class="ivories" x="-26" y="-82" width="4" height="11"/>
      <path class="flame" d="M -24 -93 q 6 8 0 11 q -6 -3 0 -11"/>
      if gesture == :sing {
        <path class="quaver" d="M 18 -76 a 5 4 0 1 1 -2 -3 V -96 q 3 6 9 8 q -4 0 -7 -2 Z"/>
      }
    </g>
  </g>
}
