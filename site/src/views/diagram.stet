// The diagram. The markers are buttons, which lie over one drawing of all the lines.
import ../rules/layout { Band, Layout, Line, Marker, Span }
import ./die_art { DieArt }

pub view Diagram(plan: Layout) {
  <div class="rails"><span>"Fronts"</span><span>"Backs"</span></div>
  <section class="diagram" aria-label="Die links" style.--height={plan.height}>
    for at, band in plan.bands key at { <ChainBand band={band}/> }
    <svg
      class="lines"
      viewBox="0 0 100 {max(plan.height, 1)}"
      preserveAspectRatio="none"
      aria-hidden="true"
    >
      for line in plan.lines key (line.front, line.back) {
        <path class="line" class.several={line.coin_count > 1} d={curve(line.span)}/>
      }
    </svg>
    for line in plan.lines key (line.front, line.back) {
      if line.coin_count > 1 {
        <span class="tag count" style.--top={middle(line.span)}>"×{line.coin_count}"</span>
      }
    }
    for marker in plan.markers { <DieMarker marker={marker}/> }
  </section>
}

// A line leaves each marker level, which keeps it clear of the names underneath.
fn curve(span: Span) -> Text {
  "M 0 {span.front_top} C 60 {span.front_top} 40 {span.back_top} 100 {span.back_top}"
}

fn middle(span: Span) -> F64 { F64(span.front_top + span.back_top) / 2.0 }

view ChainBand(band: Band) {
  <div
    class="band"
    class.loose={band.coin_count == 0}
    style.--top={band.top}
    style.--height={band.height}
  >
    <h2>
      {band.title}
      if band.coin_count > 0 {
        <small>" {band.coin_count.with_noun("coin", "coins")}"</small>
      }
    </h2>
  </div>
}

view DieMarker(marker: Marker) {
  <button
    id={marker.id}
    class="plain marker {marker.side.name}"
    aria-label="{marker.side.title}: {marker.telltale.name}"
    style.--top={marker.top}
  >
    <span class="disc">
      <DieArt side={marker.side} flaw={marker.telltale.flaw} spot={marker.telltale.spot}/>
    </span>
    <span class="name">{marker.telltale.name}</span>
  </button>
}
