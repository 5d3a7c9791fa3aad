// Finds a place on its line for each count, and for the trial's tag.
import ./curves { Percent, Point, any_passes_through, lane_width, point_on, step_height }
import ./layout { Line, Span }

// These allow for the least room that diagram.css gives: a lane of 8.5rem, and a step of 1.65rem.
// With more room the tags only move apart, and in a narrower lane they shrink with it.
pub const count_width = 260
pub const trial_tag_width = 520
const tag_height = 850
const name_overhang = 240
const disc_overhang = 90
const line_clearance = Point { across: 35, down: 150 }

pub data Count { line: Line, middle: Point }

// It's always halfway across, since it takes up all the room between the names.
pub data TrialTag { down: Int, offset: Offset = :on }

// An offset keeps its size when the diagram stretches, so the tag stays next to its line.
pub table Offset | tag_heights: Int {
  above          | -1
  on             | 0
  below          | 1
}

pub data Tags { counts: List<Count>, trial: TrialTag? = none }

const from_the_middle: List<Percent> =
  List.filled_by(101, along => Percent(along)).sorted_by(along => (along - 50).abs())

pub fn place_tags(lines: [Line], trial: Span?) -> Tags {
  // Every count sits on the line whose coins it counts.
  claim every count in result.counts { lines.has(count.line) and count.is_on_its_line() }

  // No tag covers another.
  claim every at, a in result.counts {
    every b in result.counts[..at] { are_apart(a.middle, b.middle) }
  }

  claim (result.trial is none) == (trial is none)
  claim if result.trial is some(tag) {
    every count in result.counts { (count.middle.down - tag.shown_down()).abs() >= tag_height }
  }

  var spans = lines.map(line => line.span), counts = List<Count>()
  if trial is some(tried) { spans.push(tried) }
  for line in lines {
    if line.coin_count < 2 { continue }
    along = find_room(line.span, spans, counts) else continue
    counts.push(Count { line, middle: point_on(line.span, along) })
  }

  span = trial else return Tags { counts }
  tag = place_trial_tag(span, counts)
  Tags { counts: counts.filter(count => not tag.covers(count)), trial: tag }
}

spec fn Count.is_on_its_line(self) -> Bool {
  any along: Percent { @middle == point_on(@line.span, along) }
}

spec fn are_apart(a: Point, b: Point) -> Bool {
  a.across + count_width <= b.across
    or b.across + count_width <= a.across
    or a.down + tag_height <= b.down
    or b.down + tag_height <= a.down
}

// The place nearest the line's middle where a count touches no die, name, count or other line.
fn find_room(span: Span, spans: [Span], counts: [Count]) -> Percent? {
  others = spans.filter(other => other != span and are_near(other, span))
  for along in from_the_middle {
    middle = point_on(span, along)
    if is_clear_of_dies(middle, span)
        and not any_passes_under(others, middle)
        and not counts.any(count => count.covers(middle)) {
      return along
    }
  }

  none
}

fn are_near(a: Span, b: Span) -> Bool {
  min(a.front_top, a.back_top) <= max(b.front_top, b.back_top)
    and min(b.front_top, b.back_top) <= max(a.front_top, a.back_top)
}

fn any_passes_under(spans: [Span], middle: Point) -> Bool {
  across = count_width / 2 + line_clearance.across
  down = tag_height / 2 + line_clearance.down
  any_passes_through(
    spans,
    Point { across: middle.across - across, down: middle.down - down },
    Point { across: middle.across + across, down: middle.down + down },
  )
}

fn Count.covers(self, other: Point) -> Bool {
  (@middle.down - other.down).abs() < tag_height
    and (@middle.across - other.across).abs() < count_width
}

// Names hang over the lane's edges, apart from beside a disc.
fn is_clear_of_dies(middle: Point, span: Span) -> Bool {
  top = die_beside(middle, span) else return true
  room_to_edge(middle) >= disc_overhang
    and (middle.down - top * step_height).abs() <= step_height / 2
}

// The top of the marker that a count is beside, or none if it's between the names.
pub fn die_beside(middle: Point, span: Span) -> Int? {
  if room_to_edge(middle) >= name_overhang { return none }
  if middle.across < lane_width / 2 { span.front_top } else { span.back_top }
}

fn room_to_edge(middle: Point) -> Int {
  min(middle.across, lane_width - middle.across) - count_width / 2
}

// The tag always shows, so it goes where it costs the fewest counts.
fn place_trial_tag(span: Span, counts: [Count]) -> TrialTag {
  points = from_the_middle.map(along => point_on(span, along))
  on_line = points.filter(it => die_beside(it, span) is none).map(it => TrialTag { down: it.down })
  beside_line = [Offset.above, :below].map(offset => TrialTag { down: points[0].down, offset })

  // On a level line, it would hide most of the dashes.
  choices = if span.front_top == span.back_top {
    beside_line + on_line
  } else {
    on_line + beside_line
  }

  choices.min_by(tag => counts.count(count => tag.covers(count))) else panic("there are several")
}

fn TrialTag.shown_down(self) -> Int { @down + @offset.tag_heights * tag_height }

fn TrialTag.covers(self, count: Count) -> Bool {
  @shown_down() - tag_height < count.middle.down < @shown_down() + tag_height
}
