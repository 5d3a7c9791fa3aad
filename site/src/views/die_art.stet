// A picture of a die: the king for a front or the long cross for a back, with its telltale in red.
import ../rules/dies { Flaw, Side, Spot }

const grid_spacing = 22
const full_turn = 6.283185307179586

// The telltale is only drawn if both its flaw and its spot are known.
pub view DieArt(side: Side, flaw: Flaw?, spot: Spot?) {
  seed = if (flaw, spot) is (some(shape), some(place)) { Int(shape) * 9 + Int(place) } else { 0 }

  <svg class="die-art {side.name}" viewBox="-50 -50 100 100" aria-hidden="true">
    <polygon class="flan" points={flan_outline(seed)}/>
    <circle class="legend" r="39.5" pathLength="240"/>
    <circle class="beads" r="33" pathLength="200"/>
    match side {
      :front => <King/>
      :back => <LongCross/>
    }
    if (flaw, spot) is (some(shape), some(place)) {
      <g
        class="telltale"
        transform="translate({place.column * grid_spacing} {place.row * grid_spacing})"
      >
        <FlawMark flaw={shape}/>
      </g>
    }
  </svg>
}

// No hammered penny is quite round. The seed decides where this one bulges.
fn flan_outline(seed: Int) -> Text {
  corners = List.filled_by(48, corner => {
    angle = full_turn * F64(corner) / 48.0
    radius =
      47.0 + 0.9 * (angle * 3.0 + F64(seed)).sin() + 0.6 * (angle * 5.0 - F64(seed * 2)).sin()
    "{(radius * angle.cos()).to_fixed(1)},{(radius * angle.sin()).to_fixed(1)}"
  })

  corners.join(" ")
}

view King() {
  <path class="relief" d="M-19 27Q-11 23-7 17H7Q11 23 19 27Q0 39-19 27Z"/>
  <path class="relief" d="M-13-11V4Q-12 19 0 22Q12 19 13 4V-11Z"/>
  <path class="relief" d="M-16-10L-21-25L-9-19L0-30L9-19L21-25L16-10Z"/>
  <path
    class="engraved"
    d="M-16-8Q-24-2-20 4Q-17 9-21 12Q-26 14-26 9M16-8Q24-2 20 4Q17 9 21 12Q26 14 26 9"
  />
  <path class="engraved" d="M-10-4Q-6-7-2-4V7H2V-4Q6-7 10-4M-4 13H4"/>
  <path class="pellets" d="M-7 0h0M7 0h0M0-16h0M-10-14h0M10-14h0" stroke-width="3.6"/>
}

view LongCross() {
  for quarter in 0..4 {
    <g transform="rotate({quarter * 90})">
      <path class="relief" d="M-3.5 0V-34L-7-44H7L3.5-34V0"/>
      <path class="pellets" d="M12-12h0M21-12h0M12-21h0" stroke-width="7"/>
    </g>
  }
  <circle class="relief" r="5.5"/>
}

table outline(flaw: Flaw) -> Str {
  :crack    => "M-9-16L3-7L0-3L9 3L6 6L8 17L-2 7L0 4L-9-2L-5-6Z"
  :pellet   => "M-9 0a9 9 0 1 0 18 0a9 9 0 1 0-18 0Z"
  :ring     => "M-12 0a12 12 0 1 0 24 0a12 12 0 1 0-24 0ZM-6.5 0a6.5 6.5 0 1 1 13 0a6.5 6.5 0 1 1-13 0Z"
  :cross    => "M-6-12H6L2.5-2.5L12-6V6L2.5 2.5L6 12H-6L-2.5 2.5L-12 6V-6L-2.5-2.5Z"
  :crescent => "M8-11A13 13 0 1 0 8 11A11.3 11.3 0 0 1 8-11Z"
  :wedge    => "M-12-9H12L0 13Z"
}

pub view FlawMark(flaw: Flaw) {
  <path class="flaw" data-flaw={flaw.name} d={outline(flaw)}/>
}
