// Plays random sessions through the public calls, and checks the rules in NOTES.md after each step.
// The checks try every pixel, and share no geometry with the package.
import floating {
  Corner, Dimensions, Distance, Edge, EdgeUse, Edges, Fraction, Home, Item, Layout, Obstruction,
  Placement, Rank, Rect, Settings, Vector,
}
import random
import ./hands { Grip }
import ./model { Model, common_part }

type Name = a | b | c | d

type Step =
  | add(Name, Item)
  | remove(Name)
  | set_size(Name, Dimensions)
  | set_screen(Rect)
  | keep_clear(Name, Rect, Rank)
  | remove_area(Name)
  | drag(Name, Vector)
  | pinch(Name, F64)
  | release(Name, Vector)
  | cancel(Name)
  | untuck(Name)

// A layout, and the test's own record of what it has been told.
type Session { layout: Layout, model: Model, grips: Map<Text, Grip> = Map() }

fn Session.new(bounds: Rect, settings: Settings) -> Session {
  Session { layout: Layout(bounds, settings), model: Model { bounds, settings } }
}

fn Session.apply(edit self, step: Step) {
  match step {
    :add(id, item) => @layout.add(id.name, item)
    :remove(id) => @layout.remove(id.name)
    :set_size(id, size) => @layout.set_size(id.name, size)
    :set_screen(bounds) => @layout.set_screen(bounds)
    :keep_clear(area, rect, rank) => @layout.keep_clear(area.name, rect, rank)
    :remove_area(area) => @layout.remove_area(area.name)
    :drag(id, translation) => @layout.drag(id.name, translation)
    :pinch(id, scale) => @layout.pinch(id.name, scale)
    :release(id, velocity) => @layout.release(id.name, velocity)
    :cancel(id) => @layout.cancel(id.name)
    :untuck(id) => @layout.untuck(id.name)
  }
}

// Tells the model of a step that the layout has accepted.
fn Session.follow(edit self, step: Step, before: Layout) {
  match step {
    :add(id, item) => @model.items[id.name] = item
    :remove(id) => {
      @model.items.retain((other, _) => other != id.name)
      _ = @grips.swap_remove(id.name)
      _ = @model.brought_out.swap_remove(id.name)
    }
    :set_size(id, size) => {
      was = copy @model
      @model.items[id.name].size = size
      @carry_grips_over(was)
    }
    :set_screen(bounds) => {
      was = copy @model
      @model.bounds = bounds
      @carry_grips_over(was)
    }
    :keep_clear(area, rect, rank) => @model.areas[area.name] = (rect, rank)
    :remove_area(area) => @model.areas.retain((other, _) => other != area.name)
    :drag(id, translation) => {
      grip = @grip(id.name, before)
      @grips[id.name] = grip.dragged_to(translation)
    }
    :pinch(id, scale) => {
      grip = @grip(id.name, before)
      @grips[id.name] = grip.pinched_to(scale)
    }
    :release(id, velocity) => if @grips.swap_remove(id.name) is some(grip) {
      if hands.is_parked(@model, @model.items[id.name], grip, velocity)
          or hands.is_spread(@model, @model.items[id.name], grip, velocity) {
        @model.brought_out.add(id.name)
      }

      @model.items[id.name] = hands.released(@model, @model.items[id.name], grip, velocity)
    }
    :cancel(id) => _ = @grips.swap_remove(id.name)
    :untuck(id) => {
      if @grip(id.name, before).is_hidden or @model.items[id.name].home is :tucked(_, _) {
        @model.brought_out.add(id.name)
      }

      if edit @grips.get(id.name) is some(grip) { grip.is_hidden = false }
      @model.items[id.name] = hands.untucked(@model, @model.items[id.name])
    }
  }

  // The model can't place items on a huge screen, so this asks the layout what they cover.
  for placement in @layout.placements() {
    if @grips.is_empty() and placement.covers.is_empty() {
      _ = @model.brought_out.swap_remove(placement.id)
    }
  }
}

fn Session.carry_grips_over(edit self, was: Model) {
  for id in @grips.keys() { @grips[id] = hands.carried_over(was, @model, id, @grips[id]) }
}

// A gesture starts from where the item was shown.
fn Session.grip(self, id: Str, before: Layout) -> Grip {
  @grips.get(id) else hands.grip_on(@model, before.placement(id))
}

fn Session.held_frames(self) -> Map<Text, Rect> {
  Map.of(@grips.keys(), id => (id, hands.shown_frame(@model, @model.items[id], @grips[id])))
}

fn Session.is_resting(self, id: Str) -> Bool {
  @grips.get(id) is some(grip) and hands.is_resting(@model, grip)
}

fn Session.modeled_placements(self) -> List<Placement> {
  resting = @grips.keys().filter(id => @is_resting(id))
  @model.placements(@held_frames(), Map.of(resting, id => (id, @grips[id].had_clear_home)))
}

fn Session.item(self, id: Str) -> Item { @layout.item(id) else panic("{id} has been added") }

// Takes a step, and checks the rules that are cheap on a screen of any size.
fn Session.play(edit self, step: Step) {
  before = copy @layout
  var is_refused = false
  @apply(step) catch _ {
    expect @layout.placements() == before.placements()
    is_refused = true
  }

  if not is_refused { @follow(step, before) }
  for id, frame in @held_frames() { expect @layout.placement(id).frame == frame }
  for id in Name.all {
    expect @layout.item(id.name) == @model.items.get(id.name)
    is_own_gesture = step is :release(target, _) | :untuck(target) and target == id
    if before.item(id.name) is some(was) and @layout.item(id.name) is some(now) {
      expect now.home == was.home or is_own_gesture
      expect now.allows(now.home)
    }
  }

  for placement in @layout.placements() { @check_in_sight(placement) }
  if step is :drag(id, _) | :pinch(id, _) and @is_resting(id.name) {
    @check_others_are_still(id.name, before)
  }
}

fn Session.check_others_are_still(self, id: Str, before: Layout) {
  expect @layout.placement(id).frame == before.placement(id).frame
  expect @layout.placements().filter(each => each.id != id)
    == before.placements().filter(each => each.id != id)
}

fn Session.check_in_sight(self, placement: Placement) {
  frame = placement.frame
  visible = placement.visible
  expect common_part([frame, @model.bounds]) == visible
  if placement.is_tucked {
    expect visible.width == frame.width or visible.height == frame.height
    expect visible.width <= @model.settings.handle or visible.height <= @model.settings.handle
  } else if placement.status is not :held {
    expect visible == frame
  }
}

// The highest rank that a frame covers, or -1 if it's free.
fn Session.worst_rank(self, frame: Rect) -> Int {
  var worst = -1
  for _, (rect, rank) in @model.areas {
    if common_part([frame, rect, @model.bounds]) is not none { worst = max(worst, rank) }
  }

  worst
}

fn Session.rect_of(self, obstruction: Obstruction) -> Rect {
  match obstruction {
    :area(name) => @model.areas[name].0
    :item(id) => @layout.placement(id).frame
  }
}

fn Session.frames_of(self, item: Item) -> List<Rect> {
  @model.allowed_spots(item).map(spot => spot.frame)
}

fn Session.check_well_placed(self, placement: Placement) {
  item = @item(placement.id)
  spots = @frames_of(item)
    + @model.smaller_zooms(item).flat_map(zoom => @frames_of(Item { ..item, zoom }))
    + @model.hidden_spots(placement.id).map(spot => spot.frame)
  expect spots.has(placement.frame)
  expect spots.map(spot => @worst_rank(spot)).min() == @worst_rank(placement.frame)
  @check_avoids_items(placement, spots)

  var alone = Layout(@model.bounds, @model.settings)
  alone.add(placement.id, item)
  home = alone.placement(placement.id).frame
  :displaced(reasons) = placement.status else {
    expect placement.frame == home
    return
  }

  expect placement.frame != home and reasons.size > 0 and not reasons.has(:item(placement.id))
  for reason in reasons {
    expect common_part([home, @rect_of(reason), @model.bounds]) is not none
  }

  for name, (rect, _) in @model.areas {
    expect reasons.has(:area(name)) == (common_part([home, rect, @model.bounds]) is not none)
    expect placement.covers.has(:area(name)) == (common_part([placement.visible, rect]) is not none)
  }
}

// An item doesn't lie over another that it lists, or over an area, while it has a free spot. Of two
// that overlap, one lists the other. One that a touch is resting on always does.
fn Session.check_avoids_items(self, placement: Placement, spots: [Rect]) {
  others = @layout.placements().filter(each => {
    each.id != placement.id and (each.status is not :held or @is_resting(each.id))
  })

  for other in others {
    if common_part([placement.visible, other.visible]) is not none {
      is_listed = other.covers.has(:item(placement.id))
      expect is_listed == (other.status is :held or not placement.covers.has(:item(other.id)))
    }
  }

  expect placement.covers.is_empty() or spots.all(spot => {
    @worst_rank(spot) >= 0 or others.any(other => common_part([spot, other.visible]) is not none)
  })
}

fn small_screen(edit rng: random.Rng) -> Rect {
  Rect(rng.below(5) - 2, rng.below(5) - 2, 1 + rng.below(24), 1 + rng.below(24))
}

fn small_settings(edit rng: random.Rng) -> Settings {
  Settings {
    margin: rng.below(4),
    handle: 1 + rng.below(3),
    glide_ms: 250 * rng.below(5),
    slop: rng.below(3),
    corner_pull: rng.below(4),
  }
}

fn small_item(edit rng: random.Rng) -> Item {
  usages = List.filled_by(4, _ => EdgeUse.all[rng.below(3)])
  Item {
    size: Dimensions(1 + rng.below(8), 1 + rng.below(8)),
    home: :corner(Corner.all[rng.below(4)]),
    snap: if rng.below(2) == 0 { :corners } else { :edges },
    edges: Edges { left: usages[0], right: usages[1], top: usages[2], bottom: usages[3] },
    reach: [0, 2, 100][rng.below(3)],
    min_zoom: 0.5,
    max_zoom: 3.0,
  }
}

fn small_step(edit rng: random.Rng) -> Step {
  name = Name.all[rng.below(Name.all.size)]
  far = [2, 8, 20][rng.below(3)]
  vector = Vector(rng.below(2 * far + 1) - far, rng.below(2 * far + 1) - far)
  match rng.below(20) {
    0..=2 => :add(name, small_item(edit rng))
    3 => :remove(name)
    4 => :set_size(name, small_item(edit rng).size)
    5 => :set_screen(small_screen(edit rng))
    6..=9 => {
      rect = Rect(rng.below(24) - 6, rng.below(24) - 6, rng.below(20), rng.below(20))
      :keep_clear(name, rect, rng.below(3))
    }
    10 => :remove_area(name)
    11..=12 => :drag(name, vector)
    13 => :pinch(name, 3.0 * rng.float())
    14..=17 => :release(name, vector)
    18 => :cancel(name)
    else => :untuck(name)
  }
}

test "the rules hold at every step of sessions on small screens" {
  set_time_limit(120s)
  var rng = random.new(1), displaced = 0, displaced_handles = 0, overlaps = 0
  for _ in 0..600 {
    settings = small_settings(edit rng)
    var session = Session(small_screen(edit rng), settings)
    for _ in 0..80 {
      session.play(small_step(edit rng))
      expect session.layout.placements() == session.modeled_placements()
      for placement in session.layout.placements() {
        if placement.covers.any(covered => covered is :item(_)) { overlaps += 1 }
        if placement.status is not :held { session.check_well_placed(placement) }
        if placement.status is :displaced(_) {
          displaced += 1
          if placement.is_tucked { displaced_handles += 1 }
        }
      }
    }
  }

  // The checks would show little if these were rare.
  expect displaced > 1000 and displaced_handles > 100 and overlaps > 100
}

// A step on a crowded screen, where most items may make room.
fn crowded_step(edit rng: random.Rng) -> Step {
  match small_step(edit rng) {
    :add(name, item) => :add(name, Item {
      ..item,
      zoom: [1.0, 1.3, 2.0][rng.below(3)],
      min_zoom: [0.3, 0.5, 1.0][rng.below(3)],
      may_shrink: rng.below(3) > 0,
      may_hide: rng.below(3) > 0,
    })
    :remove(name) if rng.below(2) == 0 => :untuck(name)
    :set_screen(_) => :set_screen(crowded_screen(edit rng))
    step => step
  }
}

fn crowded_screen(edit rng: random.Rng) -> Rect {
  Rect(rng.below(5) - 2, rng.below(5) - 2, 1 + rng.below(16), 1 + rng.below(16))
}

test "the rules hold at every step of sessions where items make room" {
  set_time_limit(120s)
  var rng = random.new(4), shrunk_clear = 0, shrunk_covering = 0, hidden = 0, kept_out = 0
  for _ in 0..400 {
    var session = Session(crowded_screen(edit rng), small_settings(edit rng))
    for _ in 0..80 {
      session.play(crowded_step(edit rng))
      expect session.layout.placements() == session.modeled_placements()
      for placement in session.layout.placements() {
        if placement.status is not :held { session.check_well_placed(placement) }
        if placement.form is :hidden { hidden += 1 }
        if session.model.brought_out.has(placement.id) { kept_out += 1 }
        if placement.form is :shrunk(_) {
          if placement.covers.is_empty() { shrunk_clear += 1 } else { shrunk_covering += 1 }
        }
      }
    }
  }

  expect shrunk_clear > 500 and shrunk_covering > 500 and hidden > 500 and kept_out > 300
}

// A touch that's within the slop, or a pinch that hasn't spread.
fn resting_step(edit rng: random.Rng, name: Name, slop: Int) -> Step {
  if rng.below(3) == 0 { return :pinch(name, 1.0) }
  :drag(name, Vector(rng.below(2 * slop + 1) - slop, rng.below(2 * slop + 1) - slop))
}

test "the rules hold at every step of sessions where fingers often rest" {
  set_time_limit(120s)
  var rng = random.new(5), waiting = 0, several = 0
  for _ in 0..250 {
    var session = Session(crowded_screen(edit rng), small_settings(edit rng))
    for _ in 0..100 {
      touch = resting_step(edit rng, Name.all[rng.below(4)], session.model.settings.slop)
      session.play(if rng.below(4) == 0 { touch } else { crowded_step(edit rng) })
      expect session.layout.placements() == session.modeled_placements()
      if Name.all.count(name => session.is_resting(name.name)) > 1 { several += 1 }
      for placement in session.layout.placements() {
        if placement.status is not :held { session.check_well_placed(placement) }
        if placement.status is :displaced(reasons)
            and reasons.any(reason => reason is :item(id) and session.is_resting(id)) {
          waiting += 1
        }
      }
    }
  }

  expect waiting > 300 and several > 300
}

// A crowded screen, as some random steps have left it.
fn crowded_session(edit rng: random.Rng) -> Session {
  var session = Session(crowded_screen(edit rng), small_settings(edit rng))
  for _ in 0..40 { session.play(crowded_step(edit rng)) }
  session
}

fn Session.free_names(self) -> List<Name> {
  Name.all.filter(name => @model.items.has(name.name) and not @grips.has(name.name))
}

test "fingers that rest and lift, in any order, leave every item where it was" {
  var rng = random.new(6), taps = 0
  for _ in 0..1000 {
    var session = crowded_session(edit rng)
    before = session.layout.placements()
    var names = session.free_names()
    rng.shuffle(edit names)
    for name in names {
      session.play(resting_step(edit rng, name, session.model.settings.slop))
    }

    rng.shuffle(edit names)
    for name in names {
      session.play(if rng.below(2) == 0 { :cancel(name) } else { :release(name, Vector(99, 0)) })
      expect session.layout.placements().map(each => each.frame) == before.map(each => each.frame)
      taps += 1
    }

    expect session.layout.placements() == before
  }

  expect taps > 1000
}

test "an item that's in view never hides as a pinch that raised its zoom is let go" {
  var rng = random.new(7), kept_out = 0
  for _ in 0..2000 {
    var session = crowded_session(edit rng)
    for name in session.free_names() {
      if session.layout.placement(name.name).is_tucked { continue }
      was = session.item(name.name)
      session.play(:pinch(name, 1.0 + 2.0 * rng.float()))
      session.play(:release(name, Vector(0, 0)))
      if session.item(name.name).zoom <= was.zoom { continue }
      now = session.layout.placement(name.name)
      expect not now.is_tucked and now.visible == now.frame
      if was.may_hide and not now.covers.is_empty() { kept_out += 1 }
    }
  }

  expect kept_out > 50
}

test "picking an item up and letting it go never hides another that's been brought out" {
  var rng = random.new(8), watched = 0
  for _ in 0..2000 {
    var session = crowded_session(edit rng)
    for name in Name.all { session.play(:cancel(name)) }
    for name in session.free_names() { session.play(:untuck(name)) }
    for name in session.free_names() {
      out = session.model.brought_out.keys().filter(id => id != name.name)
      ending: Step = if rng.below(2) == 0 { :cancel(name) } else { :release(name, Vector(0, 0)) }
      for step in [Step.drag(name, Vector(rng.below(17) - 8, rng.below(17) - 8)), ending] {
        session.play(step)
        for id in out { expect session.layout.placement(id).form is not :hidden }
      }

      watched += out.size
    }
  }

  expect watched > 300
}

test "no numbers that a caller can pass lose an item or cause a panic" (
  settings: Settings,
  size: Dimensions,
  steps: List<Step>,
) {
  far = 1 << 28
  for bounds in [Rect(-far, -far, 2 * far, 2 * far), Rect(far - 1, -far, 1, 1)] {
    var session = Session(bounds, settings)
    session.play(:add(:a, Item { size, min_zoom: 1e-300, max_zoom: F64.infinity() }))
    session.play(:add(:b, Item { size, snap: :edges }))
    for step in steps { session.play(step) }
  }
}

test "no numbers lose an item or cause a panic when the screen is crowded and items make room" (
  settings: Settings,
  size: Dimensions,
  gap: Distance,
  steps: List<Step>,
) {
  far = 1 << 28
  var session = Session(Rect(-far, -far, 2 * far, 2 * far), settings)
  session.play(:keep_clear(:a, Rect(-far, -far, 2 * far, 2 * far - gap % far), 1))
  item = Item { size, min_zoom: 1e-300, max_zoom: F64.infinity(), may_shrink: true, may_hide: true }
  session.play(:add(:a, item))
  session.play(:add(:b, Item { ..item, zoom: 1e300 }))
  session.play(:add(:c, Item { size, may_hide: true }))
  for step in steps { session.play(step) }
}

// One item on a small screen, where it may tuck at any edge and may be displaced.
fn lone_item(edit rng: random.Rng, home: Home) -> Session {
  settings = Settings { margin: rng.below(4), handle: 1 + rng.below(3), slop: rng.below(3) }
  var session = Session(small_screen(edit rng), settings)
  edges = Edges { top: :park_or_tuck, bottom: :park_or_tuck }
  session.play(:add(:a, Item { ..small_item(edit rng), edges, home }))
  session.play(:keep_clear(:a, small_screen(edit rng), 0))
  session
}

fn Session.maybe_reshape(edit self, edit rng: random.Rng) {
  match rng.below(4) {
    0 => @play(:set_screen(small_screen(edit rng)))
    1 => @play(:set_size(:a, small_item(edit rng).size))
    else => {}
  }
}

fn Session.is_over(self, edge: Edge) -> Bool { @model.gap(@layout.placement("a").frame, edge) < 0 }

test "a slide that strays no more than the slop stays tucked, whatever else changes" {
  var rng = random.new(2), slides = 0
  for _ in 0..3000 {
    var session = lone_item(edit rng, :tucked(Edge.all[rng.below(4)], Fraction(rng.below(5), 4)))
    edge = Edge.all.first_where(each => session.is_over(each)) else continue
    slop = session.model.settings.slop
    for _ in 0..4 {
      (stray, along) = (rng.below(2 * slop + 1) - slop, rng.below(41) - 20)
      session.play(
        :drag(:a, if edge.is_vertical { Vector(stray, along) } else { Vector(along, stray) })
      )
      session.maybe_reshape(edit rng)
    }

    if not session.is_over(edge) { continue }
    session.play(:release(:a, Vector(0, 0)))
    expect session.layout.placement("a").is_tucked
    slides += 1
  }

  expect slides > 1000
}

test "a parked item never tucks at an edge that the finger didn't move toward" {
  var rng = random.new(3), grown_over = 0
  for _ in 0..6000 {
    away = Corner.all[rng.below(4)]
    var session = lone_item(edit rng, :corner(away))
    across = if away.side is :left { 1 } else { -1 }
    down = if away.end is :top { 1 } else { -1 }
    var moved = Vector(0, 0)
    for _ in 0..3 {
      moved = Vector(moved.x + across * rng.below(2), moved.y + down * rng.below(2))
      session.play(:drag(:a, moved))
      session.play(:pinch(:a, 3.0 * rng.float()))
      session.maybe_reshape(edit rng)
    }

    if session.is_over(away.side) or session.is_over(away.end) { grown_over += 1 }
    session.play(:release(:a, Vector(-across * rng.below(100), -down * rng.below(100))))
    if session.item("a").home is :tucked(edge, _) { expect edge != away.side and edge != away.end }
  }

  expect grown_over > 300
}
