// The shape of a line in the lane, which is the space between the rails.
import ./layout { Span }

// Points are in thousandths, of the lane's width going across and of a step going down.
pub const lane_width = 1000
pub const step_height = 1000

pub data Point { across: Int, down: Int }

// A line leaves each marker level, which keeps it clear of the names underneath.
const bend = 600

pub fn curve(span: Span) -> Text {
  (front, back) = (span.front_top, span.back_top)
  "M 0 {front} C {bend} {front} {lane_width - bend} {back} {lane_width} {back}"
}

// How far along a curve, from its front to its back.
pub type Percent = Int where 0 <= it <= 100

// For each percent along, how far across every curve is, and how many millionths of its way down.
const distances_across =
  List.filled_by(101, along => bezier(bend, lane_width - bend, lane_width, along) / million)

const parts_down = List.filled_by(101, along => bezier(0, 1, 1, along))

const million = 1_000_000

// One coordinate of a cubic curve that starts at 0, in millionths.
fn bezier(first_pull: Int, second_pull: Int, end: Int, along: Int) -> Int {
  rest = 100 - along
  3 * rest * along * (rest * first_pull + along * second_pull) + along * along * along * end
}

pub fn point_on(span: Span, along: Percent) -> Point {
  drop = (span.back_top - span.front_top) * parts_down[along] / (million / step_height)
  Point { across: distances_across[along], down: span.front_top * step_height + drop }
}

// This may also be true if a curve just misses the box.
pub fn any_passes_through(spans: [Span], top_left: Point, bottom_right: Point) -> Bool {
  require 0 <= top_left.across <= bottom_right.across <= lane_width

  // A curve never turns back, so beside the box it stays between its heights on either side.
  left = distances_across.partition_point(it => it <= top_left.across) - 1
  right = distances_across.partition_point(it => it < bottom_right.across)
  spans.any(span => {
    (before, after) = (point_on(span, left).down, point_on(span, right).down)
    min(before, after) <= bottom_right.down and top_left.down <= max(before, after)
  })
}
