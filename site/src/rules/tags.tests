import ./builders { Label, collect }
import ./collection { Collection }
import ./ladders { arrange }
import ./layout { lay_out }
import ./sample { sample_collection }

fn lines_of(owned: Collection) -> List<Line> { lay_out(owned, arrange(owned)).lines }

// Each pair gets two coins, and so has a count.
fn counted_lines(pairs: [(Label, Label)]) -> List<Line> { lines_of(collect(pairs + pairs)) }

fn shows_every_count(pairs: [(Label, Label)]) -> Bool {
  lines = counted_lines(pairs)
  place_tags(lines, none).counts.map(count => count.line) == lines
}

test "two fronts by two backs show every count, in whatever order they were collected" {
  pairs: List<(Label, Label)> = [(1, 1), (1, 2), (2, 1), (2, 2)]
  for order in 0..256 {
    expect shows_every_count([1, 4, 16, 64].map(place => pairs[order / place % 4]))
  }
}

test "a zigzag shows every count, and so does a die with up to seven partners" {
  labels = List.filled_by(each(1..=7), at => Label(at + 1))
  expect shows_every_count(labels.map(label => (Label(1), label)))
  expect shows_every_count(labels.map(label => (label, Label(1))))
  zigzag = labels.flat_map(label => [(label, Label(max(label - 1, 1))), (label, label)])
  expect shows_every_count(zigzag) and shows_every_count(zigzag[..zigzag.size - 1])
}

test "no trial costs the sample its count" {
  lines = lines_of(sample_collection())
  for from in lines {
    for to in lines {
      trial = Span { front_top: from.span.front_top, back_top: to.span.back_top }
      expect place_tags(lines, trial).counts.map(count => count.line.coin_count) == [2]
    }
  }
}

test "a bridge's tag and a count both move aside where the bridge crosses its line" {
  lines = counted_lines([(1, 1), (2, 2), (3, 3)])
  bridge = Span { front_top: lines[0].span.front_top, back_top: lines[2].span.back_top }
  expect place_tags(lines, bridge).counts.size == 3
}

test "no line but its own passes under a count" (pairs: List<(Label, Label)>) {
  lines = counted_lines(pairs)
  (some(first), some(last)) = (lines.first(), lines.last()) else return
  trial = Span { front_top: first.span.front_top, back_top: last.span.back_top }
  for count in place_tags(lines, trial).counts {
    for span in lines.map(line => line.span) + [trial] {
      is_under = from_the_middle.any(along => {
        point = point_on(span, along)
        2 * (point.across - count.middle.across).abs() <= count_width
          and 2 * (point.down - count.middle.down).abs() <= tag_height
      })

      expect is_under == (span == count.line.span)
    }
  }
}
