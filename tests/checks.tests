// Checks a session against the rules in NOTES.md. These share no geometry with the package.
import floating { Item, Layout, Obstruction, Placement, Rect }
import ./harness { Name, Session, Step }
import ./model { common_part }

// The checks that are cheap on a screen of any size. `before` is the layout before the step.
pub fn check_step(session: Session, step: Step, before: Layout) {
  layout = session.layout
  for id, frame in session.held_frames() { expect layout.placement(id).frame == frame }
  for id in Name.all {
    expect layout.item(id.name) == session.model.items.get(id.name)
    is_own_gesture = step is :release(target, _) | :untuck(target) and target == id
    if before.item(id.name) is some(was) and layout.item(id.name) is some(now) {
      expect now.home == was.home or is_own_gesture
      expect now.allows(now.home)
    }
  }

  for placement in layout.placements() { check_in_sight(session, placement) }
  if step is :drag(id, _) | :pinch(id, _) and session.is_resting(id.name) {
    check_others_are_still(session, id.name, before)
  }
}

// The checks that try every pixel, and so need a small screen.
pub fn check_placements(session: Session) {
  placements = session.layout.placements()
  expect placements == session.modeled_placements()
  for placement in placements {
    if placement.status is not :held { check_well_placed(session, placement) }
  }
}

fn check_others_are_still(session: Session, id: Str, before: Layout) {
  expect session.layout.placement(id).frame == before.placement(id).frame
  expect session.layout.placements().filter(each => each.id != id)
    == before.placements().filter(each => each.id != id)
}

fn check_in_sight(session: Session, placement: Placement) {
  frame = placement.frame
  visible = placement.visible
  expect common_part([frame, session.model.bounds]) == visible
  if placement.is_tucked {
    expect visible.width == frame.width or visible.height == frame.height
    expect visible.width <= session.model.settings.handle
      or visible.height <= session.model.settings.handle
  } else if placement.status is not :held {
    expect visible == frame
  }
}

// The highest rank that a frame covers, or -1 if it's free.
fn worst_rank(session: Session, frame: Rect) -> Int {
  var worst = -1
  for _, (rect, rank) in session.model.areas {
    if common_part([frame, rect, session.model.bounds]) is not none { worst = max(worst, rank) }
  }

  worst
}

fn rect_of(session: Session, obstruction: Obstruction) -> Rect {
  match obstruction {
    :area(name) => session.model.areas[name].0
    :item(id) => session.layout.placement(id).frame
  }
}

fn frames_of(session: Session, item: Item) -> List<Rect> {
  session.model.allowed_spots(item).map(spot => spot.frame)
}

fn check_well_placed(session: Session, placement: Placement) {
  item = session.item(placement.id)
  spots = frames_of(session, item)
    + session.model.smaller_zooms(item).flat_map(zoom => frames_of(session, Item { ..item, zoom }))
    + session.model.hidden_spots(placement.id).map(spot => spot.frame)
  expect spots.has(placement.frame)
  expect spots.map(spot => worst_rank(session, spot)).min() == worst_rank(session, placement.frame)
  check_avoids_items(session, placement, spots)

  var alone = Layout(session.model.bounds, session.model.settings)
  alone.add(placement.id, item)
  home = alone.placement(placement.id).frame
  :displaced(reasons) = placement.status else {
    expect placement.frame == home
    return
  }

  expect placement.frame != home and reasons.size > 0 and not reasons.has(:item(placement.id))
  for reason in reasons {
    expect common_part([home, rect_of(session, reason), session.model.bounds]) is not none
  }

  for name, (rect, _) in session.model.areas {
    expect reasons.has(:area(name)) == (common_part([home, rect, session.model.bounds]) is not none)
    expect placement.covers.has(:area(name)) == (common_part([placement.visible, rect]) is not none)
  }
}

// An item doesn't lie over another that it lists, or over an area, while it has a free spot. Of two
// that overlap, one lists the other. One that a touch is resting on always does.
fn check_avoids_items(session: Session, placement: Placement, spots: [Rect]) {
  others = session.layout.placements().filter(each => {
    each.id != placement.id and (each.status is not :held or session.is_resting(each.id))
  })

  for other in others {
    if common_part([placement.visible, other.visible]) is not none {
      is_listed = other.covers.has(:item(placement.id))
      expect is_listed == (other.status is :held or not placement.covers.has(:item(other.id)))
    }
  }

  expect placement.covers.is_empty() or spots.all(spot => {
    worst_rank(session, spot) >= 0
      or others.any(other => common_part([spot, other.visible]) is not none)
  })
}
