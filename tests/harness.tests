// Gives the same calls to a layout and to the plain model.
import floating { Dimensions, Item, Layout, Placement, Rank, Rect, Settings, Vector }
import ./checks
import ./gesture_model { Grip }
import ./model { Model }

pub type Name = a | b | c | d

pub type Step =
  | add(Name, Item)
  | remove(Name)
  | set_size(Name, Dimensions)
  | set_screen(Rect)
  | keep_clear(Name, Rect, Rank)
  | remove_area(Name)
  | drag(Name, Vector)
  | pinch(Name, F64)
  | release(Name, Vector)
  | cancel(Name)
  | untuck(Name)

// A layout, and the test's own record of what it has been told.
pub data Session { layout: Layout, model: Model, grips: Map<Text, Grip> = Map() }

pub fn Session.new(bounds: Rect, settings: Settings) -> Session {
  Session { layout: Layout(bounds, settings), model: Model { bounds, settings } }
}

// Takes a step, and checks the rules that are cheap on a screen of any size.
pub fn Session.play(edit self, step: Step) {
  before = copy @layout
  var is_refused = false
  @apply(step) catch _ {
    expect @layout.placements() == before.placements()
    is_refused = true
  }

  if not is_refused { @follow(step, before) }
  checks.check_step(self, step, before)
}

fn Session.apply(edit self, step: Step) {
  match step {
    :add(id, item) => @layout.add(id.name, item)
    :remove(id) => @layout.remove(id.name)
    :set_size(id, size) => @layout.set_size(id.name, size)
    :set_screen(bounds) => @layout.set_screen(bounds)
    :keep_clear(area, rect, rank) => @layout.keep_clear(area.name, rect, rank)
    :remove_area(area) => @layout.remove_area(area.name)
    :drag(id, translation) => @layout.drag(id.name, translation)
    :pinch(id, scale) => @layout.pinch(id.name, scale)
    :release(id, velocity) => @layout.release(id.name, velocity)
    :cancel(id) => @layout.cancel(id.name)
    :untuck(id) => @layout.untuck(id.name)
  }
}

// Tells the model of a step that the layout has accepted.
fn Session.follow(edit self, step: Step, before: Layout) {
  match step {
    :add(id, item) => @model.items[id.name] = item
    :remove(id) => {
      @model.items.retain((other, _) => other != id.name)
      _ = @grips.swap_remove(id.name)
      _ = @model.brought_out.swap_remove(id.name)
    }
    :set_size(id, size) => {
      was = copy @model
      @model.items[id.name].size = size
      @carry_grips_over(was)
    }
    :set_screen(bounds) => {
      was = copy @model
      @model.bounds = bounds
      @carry_grips_over(was)
    }
    :keep_clear(area, rect, rank) => @model.areas[area.name] = (rect, rank)
    :remove_area(area) => @model.areas.retain((other, _) => other != area.name)
    :drag(id, translation) => {
      grip = @grip(id.name, before)
      @grips[id.name] = grip.dragged_to(translation)
    }
    :pinch(id, scale) => {
      grip = @grip(id.name, before)
      @grips[id.name] = grip.pinched_to(scale)
    }
    :release(id, velocity) => if @grips.swap_remove(id.name) is some(grip) {
      if gesture_model.is_parked(@model, @model.items[id.name], grip, velocity)
          or gesture_model.is_spread(@model, @model.items[id.name], grip, velocity) {
        @model.brought_out.add(id.name)
      }

      @model.items[id.name] = gesture_model.released(@model, @model.items[id.name], grip, velocity)
    }
    :cancel(id) => _ = @grips.swap_remove(id.name)
    :untuck(id) => {
      if @grip(id.name, before).is_hidden or @model.items[id.name].home is :tucked(_, _) {
        @model.brought_out.add(id.name)
      }

      if edit @grips.get(id.name) is some(grip) { grip.is_hidden = false }
      @model.items[id.name] = gesture_model.untucked(@model, @model.items[id.name])
    }
  }

  // The model can't place items on a huge screen, so this asks the layout what they cover.
  for placement in @layout.placements() {
    if @grips.is_empty() and placement.covers.is_empty() {
      _ = @model.brought_out.swap_remove(placement.id)
    }
  }
}

fn Session.carry_grips_over(edit self, was: Model) {
  for id in @grips.keys() {
    @grips[id] = gesture_model.carried_over(was, @model, id, @grips[id])
  }
}

// A gesture starts from where the item was shown.
fn Session.grip(self, id: Str, before: Layout) -> Grip {
  @grips.get(id) else gesture_model.grip_on(@model, before.placement(id))
}

pub fn Session.held_frames(self) -> Map<Text, Rect> {
  Map.of(@grips.keys(), id => (id, gesture_model.shown_frame(@model, @model.items[id], @grips[id])))
}

pub fn Session.is_resting(self, id: Str) -> Bool {
  @grips.get(id) is some(grip) and gesture_model.is_resting(@model, grip)
}

pub fn Session.modeled_placements(self) -> List<Placement> {
  resting = @grips.keys().filter(id => @is_resting(id))
  @model.placements(@held_frames(), Map.of(resting, id => (id, @grips[id].pickup.had_clear_home)))
}

pub fn Session.item(self, id: Str) -> Item { @layout.item(id) else panic("{id} has been added") }

// The items that no finger is holding.
pub fn Session.free_names(self) -> List<Name> {
  Name.all.filter(name => @model.items.has(name.name) and not @grips.has(name.name))
}
