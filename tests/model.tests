// A slow, plain version of the layout, written from README.md and NOTES.md. It tries every pixel,
// and shares no geometry with the package. gesture_model.tests has the part that follows a gesture.
import floating {
  Dimensions, Edge, EdgeUse, Form, Fraction, Item, Obstruction, Placement, Rank, Rect, Settings,
  Status,
}

// What a layout has been told. Ranks go up to 2.
pub data Model {
  bounds: Rect,
  settings: Settings,
  items: Map<Text, Item> = Map(),
  areas: Map<Text, (Rect, Rank)> = Map(),
  brought_out: Set<Text> = Set(),
}

// Something to keep clear of. An item's rank is -1.
data Thing { name: Obstruction, rect: Rect, rank: Int }

// An allowed spot, and how far in from its edge it stands.
pub data Spot { frame: Rect, lift: Int }

pub fn common_part(rects: [Rect]) -> Rect? {
  var x = rects[0].x, y = rects[0].y, right = Int.max_value(), bottom = Int.max_value()
  for rect in rects {
    x = max(x, rect.x)
    y = max(y, rect.y)
    right = min(right, rect.x + rect.width)
    bottom = min(bottom, rect.y + rect.height)
  }

  if x < right and y < bottom { Rect(x, y, right - x, bottom - y) } else { none }
}

pub fn usage(item: Item, edge: Edge) -> EdgeUse {
  [item.edges.left, item.edges.right, item.edges.top, item.edges.bottom][Int(edge)]
}

pub fn depth(frame: Rect, edge: Edge) -> Int {
  if edge is :left | :right { frame.width } else { frame.height }
}

pub fn Model.margin(self) -> Int {
  min(@settings.margin, min(@bounds.width, @bounds.height) / 4)
}

pub fn Model.handle(self, whole: Int) -> Int { max(1, min(@settings.handle, (whole - 1) / 2)) }

// How far a frame is from one of the screen's edges.
pub fn Model.gap(self, frame: Rect, edge: Edge) -> Int {
  left = frame.x - @bounds.x
  top = frame.y - @bounds.y
  [left, @bounds.width - frame.width - left, top, @bounds.height - frame.height - top][Int(edge)]
}

pub fn Model.largest_zoom(self, item: Item) -> F64 {
  min(
    F64(@bounds.width - 2 * @margin()) / F64(item.size.width),
    F64(@bounds.height - 2 * @margin()) / F64(item.size.height),
  )
}

pub fn Model.size(self, item: Item) -> Dimensions {
  zoom = min(item.zoom, @largest_zoom(item))
  Dimensions(
    max(1, (F64(item.size.width) * zoom).round().to_int_clamped()),
    max(1, (F64(item.size.height) * zoom).round().to_int_clamped()),
  )
}

pub fn Model.home(self, item: Item) -> Rect {
  Dimensions { width, height } = @size(item)
  spare_x = @bounds.width - 2 * @margin() - width
  spare_y = @bounds.height - 2 * @margin() - height
  out_x = @margin() + width - @handle(width)
  out_y = @margin() + height - @handle(height)
  (x, y) = match item.home {
    :corner(:top_left) => (0, 0)
    :corner(:top_right) => (spare_x, 0)
    :corner(:bottom_left) => (0, spare_y)
    :corner(:bottom_right) => (spare_x, spare_y)
    :edge(edge, along) | :tucked(edge, along) => {
      out = if item.home is :tucked(_, _) { 1 } else { 0 }
      match edge {
        :left => (-out * out_x, spare_y * along.part / along.whole)
        :right => (spare_x + out * out_x, spare_y * along.part / along.whole)
        :top => (spare_x * along.part / along.whole, -out * out_y)
        :bottom => (spare_x * along.part / along.whole, spare_y + out * out_y)
      }
    }
  }

  Rect(@bounds.x + @margin() + x, @bounds.y + @margin() + y, width, height)
}

// A spot that two edges allow is listed for each of them.
pub fn Model.allowed_spots(self, item: Item) -> List<Spot> {
  Dimensions { width, height } = @size(item)
  margin = @margin()
  var spots = List<Spot>()
  for left in -width..@bounds.width {
    for top in -height..@bounds.height {
      right = @bounds.width - width - left
      bottom = @bounds.height - height - top
      sides = [
        (item.edges.left, left, min(top, bottom), width),
        (item.edges.right, right, min(top, bottom), width),
        (item.edges.top, top, min(left, right), height),
        (item.edges.bottom, bottom, min(left, right), height),
      ]

      frame = Rect(@bounds.x + left, @bounds.y + top, width, height)
      for (use, gap, end_gap, whole) in sides {
        if use is :closed or end_gap < margin { continue }
        if item.home is :tucked(_, _) {
          if use is :park_or_tuck and gap == @handle(whole) - whole {
            spots.push(Spot { frame, lift: 0 })
          }
        } else if gap - margin <= item.reach and sides.all(side => side.1 >= margin) {
          spots.push(Spot { frame, lift: gap - margin })
        }
      }
    }
  }

  spots
}

// Where the items belong, given the frames of those that are held. `resting` has, for each resting
// touch, whether its item was at its clear home when it was picked up.
pub fn Model.placements(self, held: Map<Text, Rect>, resting: Map<Text, Bool>) -> List<Placement> {
  var things = @areas.map((name, area) => Thing { name: :area(name), rect: area.0, rank: area.1 })
  var placed = Map<Text, Placement>()
  for needs_clear_home in [true, false] {
    for id, item in @items {
      if resting.get(id) == needs_clear_home {
        things.push(Thing { name: :item(id), rect: held[id], rank: -1 })
      }

      if held.has(id) or placed.has(id) { continue }
      home = @home(item)
      reasons = @things_at(home, things)
      if needs_clear_home and not reasons.is_empty() { continue }
      in_view = @spot_in_view(item, things)
      hiding_place = if reasons.is_empty() { none } else { @hiding_place(id, things) }
      (frame, form) = if hiding_place is some(spot)
          and @pixels_at(spot, things) < @pixels_at(in_view.0, things) {
        (spot, Form.hidden)
      } else {
        in_view
      }

      status: Status = if frame == home { :at_home } else { :displaced(reasons) }
      placed[id] = @placement_at(id, frame, status, form, things)
      things.push(Thing { name: :item(id), rect: frame, rank: -1 })
    }
  }

  @items.map((id, _) => placed.get(id) else @placement_at(id, held[id], :held, :usual, things))
}

fn Model.placement_at(
  self,
  id: Str,
  frame: Rect,
  status: Status,
  form: Form,
  things: [Thing],
) -> Placement {
  Placement {
    id,
    frame,
    visible: common_part([frame, @bounds]) else panic("every item is in sight"),
    is_tucked: status is not :held and (@items[id].home is :tucked(_, _) or form is :hidden),
    status,
    covers: @things_at(frame, things.filter(thing => thing.name != :item(id))),
    form,
  }
}

fn Model.things_at(self, frame: Rect, things: [Thing]) -> List<Obstruction> {
  found = things.filter(thing => common_part([frame, thing.rect, @bounds]) is not none)
  found.sorted_by(thing => -thing.rank).map(thing => thing.name)
}

// The zooms of the smaller sizes that an item may take, from the largest down.
pub fn Model.smaller_zooms(self, item: Item) -> List<F64> {
  var zooms = List<F64>()
  if not item.may_shrink or item.home is :tucked(_, _) { return zooms }
  usual = min(item.zoom, @largest_zoom(item))
  for pixels in reverse 1..=max(@bounds.width, @bounds.height) {
    zoom = F64(pixels) / F64(max(item.size.width, item.size.height))
    if item.min_zoom < zoom < usual { zooms.push(zoom) }
  }

  zooms.push(item.min_zoom)
  zooms.filter(zoom => @size(Item { ..item, zoom }) != @size(item))
}

fn Model.spot_in_view(self, item: Item, things: [Thing]) -> (Rect, Form) {
  var frame = @spot(item, things), form = Form.usual
  for zoom in @smaller_zooms(item) {
    if @things_at(frame, things).is_empty() { break }
    frame = @spot(Item { ..item, zoom }, things)
    form = :shrunk(zoom)
  }

  (frame, form)
}

fn Model.spot(self, item: Item, things: [Thing]) -> Rect {
  home = @home(item)
  if @things_at(home, things).is_empty() {
    home
  } else {
    @temporary_spot(home, @allowed_spots(item), things)
  }
}

// The tucked spots that an item may hide in.
pub fn Model.hidden_spots(self, id: Str) -> List<Spot> {
  item = @items[id]
  if not item.may_hide or @brought_out.has(id) or item.home is :tucked(_, _) { return [] }
  @allowed_spots(Item { ..item, home: :tucked(:left, Fraction(1, 2)) })
}

fn Model.hiding_place(self, id: Str, things: [Thing]) -> Rect? {
  spots = @hidden_spots(id)
  if spots.is_empty() { none } else { @temporary_spot(@home(@items[id]), spots, things) }
}

// How much a frame covers of each rank, from the highest down.
fn Model.pixels_at(self, frame: Rect, things: [Thing]) -> (Int, Int, Int, Int) {
  var pixels = [0; 4]
  for thing in things {
    if common_part([frame, thing.rect, @bounds]) is some(part) {
      pixels[thing.rank + 1] += part.width * part.height
    }
  }

  (pixels[3], pixels[2], pixels[1], pixels[0])
}

fn Model.temporary_spot(self, home: Rect, spots: [Spot], things: [Thing]) -> Rect {
  best = spots.min_by(spot => {
    detour = (spot.frame.x - home.x).abs() + (spot.frame.y - home.y).abs() + 2 * spot.lift
    (@pixels_at(spot.frame, things), detour, spot.frame.y, spot.frame.x)
  })?.frame else panic("a home is an allowed spot")

  // It steps back by a margin if that leaves one all round it: up or down, sideways, or else both.
  margin = @margin()
  for (x, y) in [(0, 0), (0, -1), (0, 1), (-1, 0), (1, 0), (-1, -1), (1, -1), (-1, 1), (1, 1)] {
    frame = Rect { ..best, x: best.x + x * margin, y: best.y + y * margin }
    padded =
      Rect(frame.x - margin, frame.y - margin, frame.width + 2 * margin, frame.height + 2 * margin)
    if spots.any(spot => spot.frame == frame) and @things_at(padded, things).is_empty() {
      return frame
    }
  }

  best
}
