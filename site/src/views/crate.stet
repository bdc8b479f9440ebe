import ../rules/cuts { Layer, Spot }

// A bin with its layers lifted apart, and the potato to take picked out.
pub view Crate(layer: Layer, spot: Spot) {
  <svg class="crate" viewBox="10 -16 240 272" aria-hidden="true">
    for level in Layer.all.reversed() {
      <g class="tray" class.chosen={level == layer} transform="translate(0 {Int(level) * 82})">
        <path d="M20 50 60 4H244L204 50Z" class="inside"/>
        for each_spot in Spot.all {
          (x, y) = position(each_spot)
          <g transform="translate({x} {y}) rotate({Int(each_spot) * 17 % 36 - 18})"><Tuber/></g>
        }
        <path d="M204 50 244 4V24L204 70Z" class="side"/>
        <path d="M20 50H204V70H20Z" class="front"/>
        <path d="M32 60H192M32 50V70M192 50V70" class="joints"/>
        if level == layer {
          (x, y) = position(spot)
          <g class="target" transform="translate({x} {y})">
            <ellipse rx="32" ry="20" class="halo"/>
            <Tuber/>
          </g>
        }
      </g>
    }
    <text x="112" y="252">"front"</text>
  </svg>
}

fn position(spot: Spot) -> (Int, Int) {
  (88 + spot.column * 56 - spot.row * 13, 10 + spot.row * 15)
}

view Tuber() {
  <path d="M-23 1C-24-8-11-13 2-12 15-12 24-7 23 1 22 9 10 13-3 12-14 12-22 8-23 1Z" class="skin"/>
  <path d="M-11-3h2M6-5h2M10 3h2" class="eyes"/>
}
