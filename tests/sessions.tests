// Plays random sessions through the public calls. Each step that's played is checked.
import floating { Corner, Dimensions, Distance, Edge, Fraction, Item, Rect, Settings, Vector }
import random
import ./checks { check_placements }
import ./generators {
  Mix, crowded_session, lone_item, maybe_reshape, new_session, next_step, resting_step,
}
import ./harness { Name, Session, Step }

// How often some sessions met each situation. Their checks would show little if those were rare.
data Tally {
  displaced: Int = 0,
  displaced_handles: Int = 0,
  overlaps: Int = 0,
  shrunk_clear: Int = 0,
  shrunk_covering: Int = 0,
  hidden: Int = 0,
  brought_out: Int = 0,
  displaced_by_resting: Int = 0,
  several_resting: Int = 0,
}

fn Tally.count(edit self, session: Session) {
  if Name.all.count(name => session.is_resting(name.name)) > 1 { @several_resting += 1 }
  for placement in session.layout.placements() {
    if placement.covers.any(covered => covered is :item(_)) { @overlaps += 1 }
    if session.model.brought_out.has(placement.id) { @brought_out += 1 }
    match placement.form {
      :usual => {}
      :shrunk(_) if placement.covers.is_empty() => @shrunk_clear += 1
      :shrunk(_) => @shrunk_covering += 1
      :hidden => @hidden += 1
    }

    :displaced(reasons) = placement.status else continue
    @displaced += 1
    if placement.is_tucked { @displaced_handles += 1 }
    if reasons.any(reason => reason is :item(id) and session.is_resting(id)) {
      @displaced_by_resting += 1
    }
  }
}

// Compares every placement with the model's, after every step.
fn play_sessions(mix: Mix, seed: Int, sessions: Int, steps: Int) -> Tally {
  var rng = random.new(seed), tally = Tally {}
  for _ in 0..sessions {
    var session = new_session(edit rng, mix)
    for _ in 0..steps {
      session.play(next_step(edit rng, mix, session.model.settings.slop))
      check_placements(session)
      tally.count(session)
    }
  }

  tally
}

test "the rules hold at every step of sessions on small screens" {
  set_time_limit(120s)
  tally = play_sessions(:plain, seed: 1, sessions: 600, steps: 80)
  expect tally.displaced > 1000 and tally.displaced_handles > 100 and tally.overlaps > 100
}

test "the rules hold at every step of sessions where items make room" {
  set_time_limit(120s)
  tally = play_sessions(:crowded, seed: 4, sessions: 400, steps: 80)
  expect tally.shrunk_clear > 500 and tally.shrunk_covering > 500
  expect tally.hidden > 500 and tally.brought_out > 300
}

test "the rules hold at every step of sessions where fingers often rest" {
  set_time_limit(120s)
  tally = play_sessions(:restful, seed: 5, sessions: 250, steps: 100)
  expect tally.displaced_by_resting > 300 and tally.several_resting > 300
}

test "fingers that rest and lift, in any order, leave every item where it was" {
  var rng = random.new(6), taps = 0
  for _ in 0..1000 {
    var session = crowded_session(edit rng)
    before = session.layout.placements()
    var names = session.free_names()
    rng.shuffle(edit names)
    for name in names {
      session.play(resting_step(edit rng, name, session.model.settings.slop))
    }

    rng.shuffle(edit names)
    for name in names {
      session.play(if rng.below(2) == 0 { :cancel(name) } else { :release(name, Vector(99, 0)) })
      expect session.layout.placements().map(each => each.frame) == before.map(each => each.frame)
      taps += 1
    }

    expect session.layout.placements() == before
  }

  expect taps > 1000
}

test "an item that's in view never hides as a pinch that raised its zoom is let go" {
  var rng = random.new(7), kept_out = 0
  for _ in 0..2000 {
    var session = crowded_session(edit rng)
    for name in session.free_names() {
      if session.layout.placement(name.name).is_tucked { continue }
      was = session.item(name.name)
      session.play(:pinch(name, 1.0 + 2.0 * rng.float()))
      session.play(:release(name, Vector(0, 0)))
      if session.item(name.name).zoom <= was.zoom { continue }
      now = session.layout.placement(name.name)
      expect not now.is_tucked and now.visible == now.frame
      if was.may_hide and not now.covers.is_empty() { kept_out += 1 }
    }
  }

  expect kept_out > 50
}

test "picking an item up and letting it go never hides another that's been brought out" {
  var rng = random.new(8), watched = 0
  for _ in 0..2000 {
    var session = crowded_session(edit rng)
    for name in Name.all { session.play(:cancel(name)) }
    for name in session.free_names() { session.play(:untuck(name)) }
    for name in session.free_names() {
      out = session.model.brought_out.keys().filter(id => id != name.name)
      ending: Step = if rng.below(2) == 0 { :cancel(name) } else { :release(name, Vector(0, 0)) }
      for step in [Step.drag(name, Vector(rng.below(17) - 8, rng.below(17) - 8)), ending] {
        session.play(step)
        for id in out { expect session.layout.placement(id).form is not :hidden }
      }

      watched += out.size
    }
  }

  expect watched > 300
}

test "no numbers that a caller can pass lose an item or cause a panic" (
  settings: Settings,
  size: Dimensions,
  steps: List<Step>,
) {
  far = 1 << 28
  for bounds in [Rect(-far, -far, 2 * far, 2 * far), Rect(far - 1, -far, 1, 1)] {
    var session = Session(bounds, settings)
    session.play(:add(:a, Item { size, min_zoom: 1e-300, max_zoom: F64.infinity() }))
    session.play(:add(:b, Item { size, snap: :edges }))
    for step in steps { session.play(step) }
  }
}

test "no numbers lose an item or cause a panic when the screen is crowded and items make room" (
  settings: Settings,
  size: Dimensions,
  gap: Distance,
  steps: List<Step>,
) {
  far = 1 << 28
  var session = Session(Rect(-far, -far, 2 * far, 2 * far), settings)
  session.play(:keep_clear(:a, Rect(-far, -far, 2 * far, 2 * far - gap % far), 1))
  item = Item { size, min_zoom: 1e-300, max_zoom: F64.infinity(), may_shrink: true, may_hide: true }
  session.play(:add(:a, item))
  session.play(:add(:b, Item { ..item, zoom: 1e300 }))
  session.play(:add(:c, Item { size, may_hide: true }))
  for step in steps { session.play(step) }
}

fn Session.is_over(self, edge: Edge) -> Bool { @model.gap(@layout.placement("a").frame, edge) < 0 }

test "a slide that strays no more than the slop stays tucked, whatever else changes" {
  var rng = random.new(2), slides = 0
  for _ in 0..3000 {
    var session = lone_item(edit rng, :tucked(Edge.all[rng.below(4)], Fraction(rng.below(5), 4)))
    edge = Edge.all.first_where(each => session.is_over(each)) else continue
    slop = session.model.settings.slop
    for _ in 0..4 {
      (stray, along) = (rng.below(2 * slop + 1) - slop, rng.below(41) - 20)
      session.play(
        :drag(:a, if edge.is_vertical { Vector(stray, along) } else { Vector(along, stray) })
      )
      maybe_reshape(edit session, edit rng)
    }

    if not session.is_over(edge) { continue }
    session.play(:release(:a, Vector(0, 0)))
    expect session.layout.placement("a").is_tucked
    slides += 1
  }

  expect slides > 1000
}

test "a parked item never tucks at an edge that the finger didn't move toward" {
  var rng = random.new(3), grown_over = 0
  for _ in 0..6000 {
    away = Corner.all[rng.below(4)]
    var session = lone_item(edit rng, :corner(away))
    across = if away.side is :left { 1 } else { -1 }
    down = if away.end is :top { 1 } else { -1 }
    var moved = Vector(0, 0)
    for _ in 0..3 {
      moved = Vector(moved.x + across * rng.below(2), moved.y + down * rng.below(2))
      session.play(:drag(:a, moved))
      session.play(:pinch(:a, 3.0 * rng.float()))
      maybe_reshape(edit session, edit rng)
    }

    if session.is_over(away.side) or session.is_over(away.end) { grown_over += 1 }
    session.play(:release(:a, Vector(-across * rng.below(100), -down * rng.below(100))))
    if session.item("a").home is :tucked(edge, _) { expect edge != away.side and edge != away.end }
  }

  expect grown_over > 300
}
