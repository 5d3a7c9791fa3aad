// The diagram. The markers are buttons, which lie over one drawing of all the lines.
import icons { Icon }
import ../rules/curves { Point, curve, lane_width, step_height }
import ../rules/ladders { marker_steps }
import ../rules/layout { Band, Marker }
import ../rules/tags { count_width, die_beside, trial_tag_width }
import ../state/hand
import ./die_art { DieArt }

pub view Diagram() {
  <div class="rails"><span>"Fronts"</span><span>"Backs"</span></div>
  <section
    class="diagram"
    aria-label="Die links"
    data-headline={hand.finding?.headline.name}
    style.--height={hand.plan.height}
    style.--marker-steps={marker_steps}
  >
    for at, band in hand.plan.bands key at { <ChainBand band={band}/> }
    <TrialLine/>
    <OwnedLines/>
    <LineTags/>
    for marker in hand.plan.markers { <DieMarker marker={marker}/> }
  </section>
}

pub view EmptyDiagram() {
  <section class="first-coin">
    <div>
      <DieArt side={:front} flaw={:crack} spot={:top}/>
      <hr/>
      <DieArt side={:back} flaw={:pellet} spot={:top_left}/>
    </div>
    <p>"No dies yet. Add the front and the back of your first coin, and keep it."</p>
  </section>
}

view OwnedLines() {
  <Lane>
    for line in hand.plan.lines key (line.front, line.back) {
      <path class="line" class.several={line.coin_count > 1} d={curve(line.span)}/>
    }
  </Lane>
}

view TrialLine() {
  span = hand.trial_span else return

  <Lane><path class="trial-line" d={curve(span)}/></Lane>
}

// The space between the rails, which is measured downward in steps.
view Lane(children: view()) {
  <svg
    class="lines"
    viewBox="0 0 {lane_width} {max(hand.plan.height, 1)}"
    preserveAspectRatio="none"
    aria-hidden="true"
  >
    children()
  </svg>
}

view LineTags() {
  <span class="tags">
    if hand.tags.trial is some(tag) and hand.finding is some(finding) {
      <Tag
        class="trial-tag"
        label={finding.headline.tag}
        middle={Point { across: lane_width / 2, down: tag.down }}
        width={trial_tag_width}
        style.--offset={tag.offset.tag_heights}
      />
    }
    for count in hand.tags.counts key (count.line.front, count.line.back) {
      die_top = die_beside(count.middle, count.line.span)
      <Tag
        class="count"
        class.beside-die={die_top is not none}
        label="×{count.line.coin_count}"
        middle={count.middle}
        width={count_width}
        style.--die-top={die_top}
      />
    }
  </span>
}

view Tag(label: Str, middle: Point, width: Int, ...span) {
  <span
    class="tag"
    style.--top={F64(middle.down) / F64(step_height)}
    style.--across={F64(middle.across) / F64(lane_width)}
    style.--width={F64(width) / F64(lane_width)}
    style.--letters={label.char_count()}
    ...
  >
    {label}
  </span>
}

view ChainBand(band: Band) {
  <div
    class="band"
    class.loose={band.coin_count == 0}
    style.--top={band.top}
    style.--height={band.height}
  >
    <h2>
      {band.title}
      if band.coin_count > 0 {
        <small>" {band.coin_count.with_noun("coin", "coins")}"</small>
      }
    </h2>
  </div>
}

view DieMarker(marker: Marker) {
  is_picked = hand.trial.pick(marker.side) == marker.pick

  <button
    id={marker.id}
    class="plain marker {marker.side.name}"
    class.fresh={marker.pick is :fresh(_, _)}
    aria-label="{marker.side.title}: {marker.telltale.name}"
    aria-pressed={is_picked}
    style.--top={marker.top}
    on.click={hand.toggle(marker.side, marker.pick)}
  >
    <span class="disc">
      <DieArt side={marker.side} flaw={marker.telltale.flaw} spot={marker.telltale.spot}/>
      if is_picked { <span class="tick"><Icon name={icons.check}/></span> }
    </span>
    <span class="name"><bdi>{marker.telltale.name}</bdi></span>
  </button>
}
