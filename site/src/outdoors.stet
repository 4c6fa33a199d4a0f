// The sky and the garden. It's night until the piano gets out, and then the sun comes up.

pub view Sky(is_day: Bool) {
  <div class="sky" class.day={is_day} aria-hidden="true">
    // These steps scatter the stars well enough, and the same way each time.
    for i in 1..=46 {
      <i
        class="star"
        style.left="{i * i * 37 % 101}%"
        style.top="{i * 53 % 71}%"
        style.animation-delay="{-i % 7}s"
      ></i>
    }
    <i class="moon"></i>
    <i class="sun"></i>
    <svg viewBox="0 0 100 10" preserveAspectRatio="none">
      <path d="M 0 4 Q 14 -1 30 4 T 62 4 T 100 2 V 10 H 0 Z"/>
    </svg>
  </div>
}

pub view Garden(is_day: Bool) {
  <g class="garden" class.day={is_day}>
    <path class="trunk" d="M 180 134 q 5 -30 2 -70 h 13 q -2 40 5 70 Z"/>
    for (x, y, radius) in [(160, 38, 30), (190, 14, 36), (208, 46, 26), (182, 48, 26)] key x {
      <circle class="leaves" cx={x} cy={y} r={radius}/>
    }
    for (x, y) in [(152, 36), (178, 4), (204, 18), (180, 46), (212, 50), (168, 22)] key x {
      <circle class="blossom" cx={x} cy={y} r="4.5"/>
    }
    <path class="leaves" d="M 22 134 q -6 -26 14 -28 q 8 -16 24 -6 q 22 -2 20 34 Z"/>
    <path class="trunk" d="M 55 134 V 70 h 4 v 64 Z"/>
    <path class="board" d="M 28 54 h 58 v 21 h -58 Z"/>
    <text x="57" y="69">"garden"</text>
    for i, x in [30, 46, 60, 78, 166, 176, 206, 220] key i {
      <g transform="translate({x} 136)">
        <g class="flower" style.--hue={i * 47 + 300} style.transition-delay="{i * 150}ms">
          <path d="M 0 0 v -{14 + i % 3 * 5}"/>
          <circle cy={-16 - i % 3 * 5} r="4"/>
        </g>
      </g>
    }
  </g>
}
