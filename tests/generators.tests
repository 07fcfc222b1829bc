// Draws the screens, items and steps of random sessions.
import floating { Corner, Dimensions, EdgeUse, Edges, Home, Item, Rect, Settings, Vector }
import random
import ./harness { Name, Session, Step }

// In a crowded session most items may make room, and in a restful one fingers often rest as well.
pub type Mix = plain | crowded | restful

pub fn new_session(edit rng: random.Rng, mix: Mix) -> Session {
  if mix is :plain {
    settings = small_settings(edit rng)
    return Session(small_screen(edit rng), settings)
  }

  Session(crowded_screen(edit rng), small_settings(edit rng))
}

pub fn next_step(edit rng: random.Rng, mix: Mix, slop: Int) -> Step {
  match mix {
    :plain => small_step(edit rng)
    :crowded => crowded_step(edit rng)
    :restful => {
      touch = resting_step(edit rng, Name.all[rng.below(4)], slop)
      if rng.below(4) == 0 { touch } else { crowded_step(edit rng) }
    }
  }
}

fn small_screen(edit rng: random.Rng) -> Rect {
  Rect(rng.below(5) - 2, rng.below(5) - 2, 1 + rng.below(24), 1 + rng.below(24))
}

fn small_settings(edit rng: random.Rng) -> Settings {
  Settings {
    margin: rng.below(4),
    handle: 1 + rng.below(3),
    glide_ms: 250 * rng.below(5),
    slop: rng.below(3),
    corner_pull: rng.below(4),
  }
}

fn small_item(edit rng: random.Rng) -> Item {
  usages = List.filled_by(4, _ => EdgeUse.all[rng.below(3)])
  Item {
    size: Dimensions(1 + rng.below(8), 1 + rng.below(8)),
    home: :corner(Corner.all[rng.below(4)]),
    snap: if rng.below(2) == 0 { :corners } else { :edges },
    edges: Edges { left: usages[0], right: usages[1], top: usages[2], bottom: usages[3] },
    reach: [0, 2, 100][rng.below(3)],
    min_zoom: 0.5,
    max_zoom: 3.0,
  }
}

fn small_step(edit rng: random.Rng) -> Step {
  name = Name.all[rng.below(Name.all.size)]
  far = [2, 8, 20][rng.below(3)]
  vector = Vector(rng.below(2 * far + 1) - far, rng.below(2 * far + 1) - far)
  match rng.below(20) {
    0..=2 => :add(name, small_item(edit rng))
    3 => :remove(name)
    4 => :set_size(name, small_item(edit rng).size)
    5 => :set_screen(small_screen(edit rng))
    6..=9 => {
      rect = Rect(rng.below(24) - 6, rng.below(24) - 6, rng.below(20), rng.below(20))
      :keep_clear(name, rect, rng.below(3))
    }
    10 => :remove_area(name)
    11..=12 => :drag(name, vector)
    13 => :pinch(name, 3.0 * rng.float())
    14..=17 => :release(name, vector)
    18 => :cancel(name)
    else => :untuck(name)
  }
}

// A step on a crowded screen, where most items may make room.
fn crowded_step(edit rng: random.Rng) -> Step {
  match small_step(edit rng) {
    :add(name, item) => :add(name, Item {
      ..item,
      zoom: [1.0, 1.3, 2.0][rng.below(3)],
      min_zoom: [0.3, 0.5, 1.0][rng.below(3)],
      may_shrink: rng.below(3) > 0,
      may_hide: rng.below(3) > 0,
    })
    :remove(name) if rng.below(2) == 0 => :untuck(name)
    :set_screen(_) => :set_screen(crowded_screen(edit rng))
    step => step
  }
}

fn crowded_screen(edit rng: random.Rng) -> Rect {
  Rect(rng.below(5) - 2, rng.below(5) - 2, 1 + rng.below(16), 1 + rng.below(16))
}

// A touch that's within the slop, or a pinch that hasn't spread.
pub fn resting_step(edit rng: random.Rng, name: Name, slop: Int) -> Step {
  if rng.below(3) == 0 { return :pinch(name, 1.0) }
  :drag(name, Vector(rng.below(2 * slop + 1) - slop, rng.below(2 * slop + 1) - slop))
}

// A crowded screen, as some random steps have left it.
pub fn crowded_session(edit rng: random.Rng) -> Session {
  var session = new_session(edit rng, :crowded)
  for _ in 0..40 { session.play(crowded_step(edit rng)) }
  session
}

// One item on a small screen, where it may tuck at any edge and may be displaced.
pub fn lone_item(edit rng: random.Rng, home: Home) -> Session {
  settings = Settings { margin: rng.below(4), handle: 1 + rng.below(3), slop: rng.below(3) }
  var session = Session(small_screen(edit rng), settings)
  edges = Edges { top: :park_or_tuck, bottom: :park_or_tuck }
  session.play(:add(:a, Item { ..small_item(edit rng), edges, home }))
  session.play(:keep_clear(:a, small_screen(edit rng), 0))
  session
}

pub fn maybe_reshape(edit session: Session, edit rng: random.Rng) {
  match rng.below(4) {
    0 => session.play(:set_screen(small_screen(edit rng)))
    1 => session.play(:set_size(:a, small_item(edit rng).size))
    else => {}
  }
}
