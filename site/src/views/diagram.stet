// The diagram. The markers are buttons, which lie over one drawing of all the lines.
import icons { Icon }
import ../rules/ladders { marker_steps }
import ../rules/layout { Band, Line, Marker, Span }
import ../state/hand
import ./die_art { DieArt }

pub view Diagram() {
  <div class="rails"><span>"Fronts"</span><span>"Backs"</span></div>
  <section
    class="diagram"
    aria-label="Die links"
    data-headline={hand.finding?.headline.name}
    style.--height={hand.plan.height}
    style.--marker-steps={marker_steps}
  >
    for at, band in hand.plan.bands key at { <ChainBand band={band}/> }
    <TrialLine/>
    <OwnedLines/>
    for marker in hand.plan.markers { <DieMarker marker={marker}/> }
  </section>
}

pub view EmptyDiagram() {
  <section class="first-coin">
    <div>
      <DieArt side={:front} flaw={:crack} spot={:top}/>
      <hr/>
      <DieArt side={:back} flaw={:pellet} spot={:top_left}/>
    </div>
    <p>"No dies yet. Add the front and the back of your first coin, and keep it."</p>
  </section>
}

view OwnedLines() {
  <Lane>
    for line in hand.plan.lines key (line.front, line.back) {
      <path class="line" class.several={line.coin_count > 1} d={curve(line.span)}/>
    }
  </Lane>
  for line in hand.plan.lines key (line.front, line.back) {
    if line.coin_count > 1 {
      <span class="tag count" style.--top={middle(line.span)}>"×{line.coin_count}"</span>
    }
  }
}

view TrialLine() {
  (front, back) = hand.trial.pair() else return
  finding = hand.finding else return
  span = hand.plan.span(front, back)

  <Lane><path class="trial-line" d={curve(span)}/></Lane>
  <span
    class="tag trial-tag"
    style.--top={middle(span)}
    class.raised={finding.headline == :duplicate or span.front_top == span.back_top}
  >
    {finding.headline.tag}
  </span>
}

// The space between the rails, which is 100 across and is measured downward in steps.
view Lane(children: view()) {
  <svg
    class="lines"
    viewBox="0 0 100 {max(hand.plan.height, 1)}"
    preserveAspectRatio="none"
    aria-hidden="true"
  >
    children()
  </svg>
}

// A line leaves each marker level, which keeps it clear of the names underneath.
fn curve(span: Span) -> Text {
  "M 0 {span.front_top} C 60 {span.front_top} 40 {span.back_top} 100 {span.back_top}"
}

fn middle(span: Span) -> F64 { F64(span.front_top + span.back_top) / 2.0 }

view ChainBand(band: Band) {
  <div
    class="band"
    class.loose={band.coin_count == 0}
    style.--top={band.top}
    style.--height={band.height}
  >
    <h2>
      {band.title}
      if band.coin_count > 0 {
        <small>" {band.coin_count.with_noun("coin", "coins")}"</small>
      }
    </h2>
  </div>
}

view DieMarker(marker: Marker) {
  is_picked = hand.trial.pick(marker.side) == marker.pick

  <button
    id={marker.id}
    class="plain marker {marker.side.name}"
    class.fresh={marker.pick is :fresh(_)}
    aria-label="{marker.side.title}: {marker.telltale.name}"
    aria-pressed={is_picked}
    style.--top={marker.top}
    on.click={hand.toggle(marker.side, marker.pick)}
  >
    <span class="disc">
      <DieArt side={marker.side} flaw={marker.telltale.flaw} spot={marker.telltale.spot}/>
      if is_picked { <span class="tick"><Icon name={icons.check}/></span> }
    </span>
    <span class="name"><bdi>{marker.telltale.name}</bdi></span>
  </button>
}
