// What stands in each kind of room. None of it matters to the rules.
import ./house { Room }

pub view Furniture(room: Room, has_stairs: Bool) {
  // A staircase takes up the left of the rooms at both its ends.
  if not has_stairs {
    match room.kind {
      :parlor => <Fireplace/>
      :hall => <TallClock/>
      :library => <Bookcase x={28}/>
      :kitchen => <Stove/>
      :gallery => <Portrait x={54}/>
      :conservatory => <Palm x={54}/>
      :attic => <Trunks/>
      :cellar => <Barrels x={54}/>
      :nursery | :bedroom | :snug => <NightWindow x={54}/>
      :garden => {}
    }
  }
  match room.kind {
    :parlor | :hall | :attic | :kitchen => <NightWindow x={138}/>
    :library => <Bookcase x={120}/>
    :gallery => <Portrait x={138}/>
    :conservatory => <Palm x={146}/>
    :cellar => <Barrels x={144}/>
    :nursery => <Cradle/>
    :bedroom => <Bed/>
    :snug => <Cat/>
    :garden => {}
  }
  if room.kind.is_hushed { <text class="snore" x="150" y="82">"z z Z"</text> }
}

view NightWindow(x: Int) {
  <g transform="translate({x} 0)">
    <rect class="glass" x="-17" y="30" width="34" height="48"/>
    <path class="frame" d="M -17 30 h 34 v 48 h -34 Z M 0 30 v 48 M -17 52 h 34"/>
    <path
      class="red"
      d="M -24 26 h 20 q -2 26 -14 32 l 2 28 h -8 Z M 24 26 h -20 q 2 26 14 32 l -2 28 h 8 Z"
    />
  </g>
}

view Fireplace() {
  <path class="stone" d="M 30 130 V 86 h -4 v -6 h 56 v 6 h -4 v 44 Z"/>
  <path class="dark" d="M 39 130 v -22 a 15 13 0 0 1 30 0 v 22 Z"/>
  <path class="fire" d="M 45 130 q -4 -11 4 -16 q 0 5 3 5 q -1 -9 5 -14 q 0 9 5 13 q 4 6 0 12 Z"/>
  <ellipse class="mirror" cx="54" cy="54" rx="14" ry="18"/>
}

view TallClock() {
  <path
    class="wood"
    d="M 38 130 v -16 h 4 V 66 h -4 V 44 a 16 14 0 0 1 32 0 v 22 h -4 v 48 h 4 v 16 Z"
  />
  <circle class="white" cx="54" cy="50" r="11"/>
  <path class="line" d="M 54 42 v 8 l 5 3"/>
  <rect class="dark" x="47" y="72" width="14" height="38" rx="3"/>
  <path class="pendulum gold" d="M 53.4 72 h 1.2 v 25 a 4 4 0 1 1 -1.2 0 Z"/>
}

view Bookcase(x: Int) {
  <g transform="translate({x} 0)">
    <rect class="wood" y="28" width="54" height="102"/>
    for shelf in 0..4 {
      // Every other shelf is mirrored, so that they don't all look alike.
      <g transform="translate(27 {32 + shelf * 24}) scale({1 - shelf % 2 * 2} 1)">
        <rect class="dark" x="-23" width="46" height="20"/>
        <path class="red" d="M -22 4 h 6 v 16 h -6 Z M 2 6 h 7 v 14 h -7 Z"/>
        <path class="gold" d="M -15 7 h 5 v 13 h -5 Z M 11 6 l 4 -1 l 6 14 l -4 1 Z"/>
        <path class="green" d="M -9 3 h 10 v 17 h -10 Z"/>
      </g>
    }
  </g>
}

view Stove() {
  <path class="dark" d="M 28 130 V 92 h 6 V 2 h 9 v 90 h 37 v 38 h -6 v -5 h -40 v 5 Z"/>
  <rect class="fire" x="43" y="104" width="22" height="12" rx="3"/>
  <path class="copper" d="M 52 92 q -3 -16 10 -16 q 9 0 10 8 l 6 -6 l -4 14 Z"/>
  <path class="line" d="M 55 78 q 7 -12 14 0 M 58 30 v 14 M 74 30 v 10 M 50 30 h 32"/>
  <circle class="copper" cx="58" cy="51" r="8"/>
  <circle class="copper" cx="74" cy="45" r="6"/>
}

view Portrait(x: Int) {
  <g transform="translate({x} 0)">
    <rect class="gold" x="-22" y="32" width="44" height="54"/>
    <rect class="green" x="-17" y="37" width="34" height="44"/>
    <path class="dark" d="M -13 81 q 0 -15 13 -15 q 13 0 13 15 Z"/>
    <circle class="white" cy="54" r="11"/>
    <ellipse class="skin" cy="58" rx="7" ry="9"/>
  </g>
}

view Palm(x: Int) {
  <g transform="translate({x} 108)">
    for angle in [-48, -24, 0, 24, 48] {
      <path
        class="green"
        transform="rotate({angle})"
        d="M 0 0 Q -11 -30 0 {angle.abs() / 2 - 64} Q 11 -30 0 0"
      />
    }
    <path class="copper" d="M -14 -2 h 28 l -5 24 h -18 Z"/>
  </g>
}

view Trunks() {
  <path class="wood" d="M 26 130 v -20 q 0 -8 8 -8 h 44 q 8 0 8 8 v 20 Z"/>
  <rect class="red" x="36" y="84" width="34" height="18" rx="2"/>
  <path class="line" d="M 26 113 h 60 M 38 102 v 28 M 74 102 v 28 M 48 84 v -4 h 10 v 4"/>
  <path
    class="web"
    d="M 4 2 L 46 14 M 4 2 L 34 34 M 4 2 L 14 44 M 36 2 Q 30 8 34 11 Q 24 14 25 24 Q 14 22 11 32 M 40 12 v 32"
  />
  <circle class="dark" cx="40" cy="46" r="3"/>
}

view Barrels(x: Int) {
  for (across, y) in [(-15, 115), (15, 115), (0, 89)] key across {
    <circle class="wood" cx={x + across} cy={y} r="15"/>
    <circle class="line" cx={x + across} cy={y} r="11"/>
    <circle class="dark" cx={x + across} cy={y + 4} r="2"/>
  }
}

view Cradle() {
  <circle class="skin" cx="156" cy="100" r="8"/>
  <path class="line" d="M 152 99 q 2 2 4 0"/>
  <path class="red" d="M 114 106 q 16 -14 36 -6 v 6 Z"/>
  <path
    class="white"
    d="M 110 105 h 56 q 2 -16 -8 -21 q 20 2 18 21 q -2 17 -20 17 h -28 q -16 0 -18 -17 Z"
  />
  <path class="wood" d="M 112 122 q 31 10 62 0 q -31 17 -62 0 Z"/>
}

view Bed() {
  <path class="wood" d="M 92 130 v -30 h 5 v 16 h 76 V 86 h 5 v 44 h -5 v -7 h -76 v 7 Z"/>
  <rect class="white" x="148" y="104" width="25" height="12" rx="5"/>
  <circle class="skin" cx="158" cy="100" r="8"/>
  <path class="line" d="M 153 99 q 2 2 4 0"/>
  <path class="white" d="M 155 92 l 19 -3 l -8 12 Z"/>
  <path class="red" d="M 97 118 v -12 q 8 -8 14 -1 q 20 -16 40 -3 v 16 Z"/>
}

view Cat() {
  <rect class="red" x="112" y="120" width="64" height="10" rx="5"/>
  <path class="ginger" d="M 118 121 q -2 -24 24 -24 q 12 0 16 8 v 16 Z"/>
  <path class="ginger" d="M 148 112 l 1 -16 l 7 6 h 6 l 7 -6 l 1 16 q 0 9 -11 9 q -11 0 -11 -9 Z"/>
  <path
    class="line"
    d="M 152 111 q 2 2 5 0 M 161 111 q 2 2 5 0 M 121 116 q 12 5 22 -1 M 130 100 l 2 6 M 138 98 l 1 6"
  />
}
