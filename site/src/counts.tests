// Each count shows on its own line. These need real layout, and so they run in Chromium.
import random
import test_tabs { BoundingBox, BrowserTab, css }
import ./helpers {
  draw_text, drawn_paths, open_phone, open_small_phone, pair_at_ends, screens, seed_count, store,
  text_of, try_pair,
}
import ./rules/builders { fresh }
import ./rules/collection { Collection }
import ./rules/dies { Pick }

with test_tabs

// A front, a back, and how many coins there are of that pair.
type Holding = (Text, Text, Int)

const crossed: List<Holding> = [
  ("Cracked crown", "Broken arm", 1),
  ("Long curl", "Low moon", 1),
  ("Cracked crown", "Low moon", 3),
  ("Long curl", "Broken arm", 2),
]

fn collection_of(holdings: [Holding]) -> Collection {
  var owned = Collection("Test"), fronts = Map<Text, Pick>(), backs = Map<Text, Pick>()
  for (front, back, coin_count) in holdings {
    for _ in 0..coin_count {
      coin = owned.keep(fronts.get(front) else fresh(front), backs.get(back) else fresh(back))
      (fronts[front], backs[back]) = (Pick.known(coin.front.die), Pick.known(coin.back.die))
    }
  }

  owned
}

// Follows a drawn path across the screen, as a row of dots.
fn trace_path(tab: BrowserTab, path: Str) -> List<BoundingBox> {
  lane = tab.bounding_box(css(".lines:has(.line)"))
  view_box = numbers_in(tab.attribute(css(".lines:has(.line)"), "viewBox") else panic("it has one"))
  numbers = numbers_in(path)
  List.filled_by(501, at => {
    (done, left) = (F64(at) / 500.0, F64(500 - at) / 500.0)
    weights = [
      left * left * left,
      3.0 * left * left * done,
      3.0 * left * done * done,
      done * done * done,
    ]
    var dot = BoundingBox { x: lane.x - 1.0, y: lane.y - 1.0, width: 2.0, height: 2.0 }
    for point, weight in weights {
      dot.x += weight * numbers[2 * point] / view_box[2] * lane.width
      dot.y += weight * numbers[2 * point + 1] / view_box[3] * lane.height
    }

    dot
  })
}

fn numbers_in(text: Str) -> List<F64> { text.words().list().filter_map(word => word.to_float()) }

// Every tag is whole and covers nothing. The one line under a count is the one that it counts.
fn expect_plain_tags(tab: BrowserTab, holdings: [Holding]) {
  if tab.count(css(".tag")) == 0 { return }
  expect not tab.overflows_horizontally(css(".tag"))
  parts = tab.bounding_boxes(css(".tag, .name, .disc"))
  for tag in tab.bounding_boxes(css(".tag")) {
    expect parts.filter(part => part.overlaps(tag)) == [tag]
  }

  counts = tab.texts(css(".count"))
  if counts.is_empty() { return }
  var lines = Map<Text, List<BoundingBox>>()
  for path in drawn_paths(tab, ".line") + drawn_paths(tab, ".trial-line") {
    lines[pair_at_ends(tab, path)] = trace_path(tab, path)
  }

  for at, box in tab.bounding_boxes(css(".count")) {
    under = lines.keys().filter(pair => lines[pair].any(dot => dot.overlaps(box)))
    expect under.size == 1
    expect counts[at] == "×{holdings.filter(it => "{it.0} + {it.1}" == under[0]).sum(it => it.2)}"
  }
}

test "two lines that cross each show their own count" {
  set_time_limit(120s)
  tab = open_small_phone()
  store(tab, collection_of(crossed))
  expect text_of(tab, ".count") == "×3 | ×2"
  expect_plain_tags(tab, crossed)

  more: List<Holding> = [("Cracked crown", "Broken arm", 3), ("Long curl", "Low moon", 4)]
  store(tab, collection_of(crossed + more))
  expect text_of(tab, ".count") == "×4 | ×5 | ×3 | ×2"
  expect_plain_tags(tab, crossed + more)
}

test "a trial's tag doesn't hide the count of a line that it crosses" {
  set_time_limit(120s)
  tab = open_small_phone()
  store(tab, collection_of(crossed[..3]))
  try_pair(tab, "Long curl", "Broken arm")
  expect text_of(tab, ".verdict h2") == "New pairing"
  expect text_of(tab, ".trial-tag") == "New" and text_of(tab, ".count") == "×3"
  expect_plain_tags(tab, crossed[..3])
}

test "in any diagram, with any trial and on any screen, each tag is plain to read" {
  set_time_limit(300s)
  seed = each(0..seed_count)
  var rng = random.new(seed)
  names = List.filled_by(
    2 + seed,
    at => "{at}{draw_text(seed + at, seed * 6)}{at}".words().list().join(" "),
  )
  holdings = List.filled_by(5 + 2 * seed, _ => {
    (names[rng.below(names.size)], names[rng.below(names.size)], 2 + rng.below(12))
  })

  tab = open_phone()
  store(tab, collection_of(holdings))
  for has_trial in [false, true] {
    if has_trial { try_pair(tab, holdings[0].0, holdings[seed].1) }
    for (width, height) in screens {
      tab.resize(width, height)
      expect tab.count(css(".count")) > 0 and tab.is_visible(css(".trial-tag")) == has_trial
      expect_plain_tags(tab, holdings)
    }
  }
}

test "two fronts by two backs show every count, however long the counts and the names" {
  set_time_limit(300s)

  // The last sign is so wide that its names take more lines than any letters could.
  stem = each("W", "W".repeat(27), "‱‱‱‱ ".repeat(5) + "‱‱")
  (first, second) = ("{stem}1", "{stem}2")
  holdings = [(first, first, 10), (second, second, 2), (first, second, 1000), (second, first, 100)]
  tab = open_phone()
  store(tab, collection_of(holdings))
  for (width, height) in screens {
    tab.resize(width, height)
    expect text_of(tab, ".count") == "×10 | ×2 | ×1000 | ×100"
    expect_plain_tags(tab, holdings)
  }
}

test "the counts that sit beside a die stay off the tallest names" {
  set_time_limit(120s)
  tall = "‱‱‱‱ ".repeat(5) + "‱‱"
  holdings: List<Holding> = List.filled_by(7, at => (tall, "{tall}{at}", at + 2))
  tab = open_phone(width: each(360, 320, 280))
  store(tab, collection_of(holdings))
  expect tab.count(css(".count")) == 7
  expect_plain_tags(tab, holdings)
}

test "a crowded chain leaves out some counts, and keeps their lines thick" {
  set_time_limit(120s)
  holdings: List<Holding> = List.filled_by(9, at => ("Die {at % 3}", "Die {at / 3}", at + 2))
  tab = open_small_phone()
  store(tab, collection_of(holdings))
  expect tab.count(css(".count")) == 2 and tab.count(css(".line.several")) == 9
  expect_plain_tags(tab, holdings)
}
