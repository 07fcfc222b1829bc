// Times `placements()` on a desktop where a taskbar displaces every item, among scattered areas.
// Then it times the frames of a keyboard's animation, with wide videos that have to shrink.
import floating { Dimensions, Item, Layout, Rect }
import random

fn crowded_desktop(items: Int, areas: Int) -> Layout {
  var layout = Layout(Rect(0, 0, 1920, 1080)), rng = random.new(1)
  layout.keep_clear("taskbar", Rect(0, 1032, 1920, 48), rank: 3)
  for number in 1..areas {
    rect = Rect(rng.below(1920), rng.below(1080), 20 + rng.below(300), 20 + rng.below(100))
    layout.keep_clear("area {number}", rect, rng.below(4))
  }

  for number in 0..items {
    layout.add("item {number}", Item { size: Dimensions(320, 180) })
  }

  layout
}

fn time_keyboard(items: Int, areas: Int) {
  var layout = Layout(Rect(0, 0, 7680, 4320)), rng = random.new(1)
  for number in 1..areas {
    rect = Rect(rng.below(7680), rng.below(4320), 20 + rng.below(300), 20 + rng.below(100))
    layout.keep_clear("area {number}", rect, rng.below(4))
  }

  video = Item { size: Dimensions(7000, 3900), min_zoom: 0.01, may_shrink: true, may_hide: true }
  for number in 0..items { layout.add("item {number}", video) }

  frames = 60
  start = Clock.monotonic()
  var shrunk = 0
  for frame in 1..=frames {
    layout.keep_clear("keyboard", Rect(0, 4320 - 40 * frame, 7680, 2400), rank: 4)
    shrunk = layout.placements().count(placement => placement.form is :shrunk(_))
  }

  elapsed = (Clock.monotonic() - start) / frames
  Console.print("{items} wide videos, {areas} areas: {elapsed} a frame, and {shrunk} shrank")
}

fn main() {
  for (items, areas) in [(1, 3), (3, 20), (3, 100), (1, 1000), (25, 20), (100, 20), (200, 20)] {
    layout = crowded_desktop(items, areas)
    start = Clock.monotonic()
    placements = layout.placements()
    elapsed = Clock.monotonic() - start
    free = placements.count(placement => placement.covers.is_empty())
    Console.print("{items} items, {areas} areas: {elapsed}, and {free} found a free spot")
  }

  for (items, areas) in [(1, 3), (3, 20), (3, 100), (1, 1000)] { time_keyboard(items, areas) }
}
