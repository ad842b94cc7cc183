// The state of the interface, and what the adviser can do to it.
import ./fields { Field, ObstacleField, Refused }
import ./form { Form, Plot }
import ./obstacles { Obstacle }
import ./outline { Corner, CornerChange }
import ./plan { Findings }
import ./results { Results }
import ./spelling
import ./tables { Tables }

pub table Page | title: Str {
  plots        | "Plots"
  corners      | "Corners"
  rows         | "Rows"
  soil         | "Grape and soil"
  rootstock    | "Rootstock"
  order        | "Order"
}

// What an entry will change. A corner's index is into `App.corners`.
pub type Target =
  | new_plot
  | field(Field)
  | new_obstacle
  | obstacle_field(ObstacleField)
  | new_corner(Size)
  | corner(Size)

pub fn Target.is_corner(self) -> Bool { self is :new_corner(_) | :corner(_) }

// A value that's being typed, or picked from `choices` if there are any.
pub data Entry {
  target: Target,
  text: Text = "",
  choices: List<Text> = [],
  // What's been typed of a choice's name, and the choice that was selected before that.
  spelled: Text = "",
  spelled_from: Size = 0,
  is_untouched: Bool = true,
  refusal: Refused? = none,
}

pub fn Entry.selected(self) -> Size { @choices.find(@text) else 0 }

// `typed` is all that's been typed so far. While no choice fits it, the selection stays put.
pub fn Entry.spell(edit self, typed: Str) {
  if @spelled.is_empty() { @spelled_from = @selected() }
  (@spelled, @refusal) = (typed, none)
  if spelling.select(@choices, @spelled_from, typed) is some(at) { @text = @choices[at] }
}

pub fn Entry.clear_spelling(edit self) { (@spelled, @refusal) = ("", none) }

// The list of a plot's obstacles opens over a page, and one of them opens over that. `page_line` is
// the page's own selection, which comes back when the obstacle closes.
pub type Layer = page | obstacles | obstacle(page_line: Size)

// Where the adviser is. `line` is the selected corner, field or rootstock.
pub data Place {
  page: Page = :plots,
  layer: Layer = :page,
  plot: Size = 0,
  obstacle: Size = 0,
  line: Size = 0,
}

pub fn Place.is_in_obstacle(self) -> Bool { @layer is :obstacle(_) }

data Snapshot { form: Form, place: Place }

// What's known of order.txt. A write that failed may have left the old order or the new one.
pub type OrderFile = missing | holds(Frozen<Text>) | write_failed(reason: Text)

// The event loop copies this for each key, so its large parts are shared.
pub type App {
  pub readonly tables: Frozen<Tables>,
  pub readonly form: Form,
  pub readonly results: Frozen<Results>,
  pub place: Place = Place {},
  pub entry: Entry? = none,
  pub notice: Text = "",
  pub order_file: OrderFile = :missing,
  history: List<Frozen<Snapshot>> = [],
}
  // What's shown, and so what's written, is never left over from an earlier form.
  claim identical(@results.value, results.work_out(@form, @tables.value))
  // No change and no undo makes the order forget its tables.
  claim every earlier in @history { earlier.form.tables_folder == @form.tables_folder }
  claim every method { @form.tables_folder == (old @form).tables_folder }

pub fn App.new(entered: Form, nursery: Tables) -> App {
  App {
    tables: Frozen.of(nursery),
    form: entered,
    results: Frozen.of(results.work_out(entered, nursery)),
  }
}

fn App.set_form(edit self, take changed: Form) {
  proved require changed.tables_folder == @form.tables_folder

  @results = Frozen.of(results.work_out(changed, @tables.value))
  @form = changed
}

// Makes a change that can be undone.
fn App.change_to(edit self, take changed: Form) {
  proved require changed.tables_folder == @form.tables_folder

  if changed == @form { return }
  @history.push(Frozen.of(Snapshot { form: @form, place: @place }))
  @set_form(changed)
}

pub fn App.can_undo(self) -> Bool { not @history.is_empty() }

const undo_notice = "The last change was undone."

// Goes back to where the change was made, so that the adviser sees what was undone.
pub fn App.undo(edit self) {
  last = @history.pop() else return
  @set_form(last.form)
  @place = last.place
  @notice = undo_notice
}

// After another key, it could be taken to be about a later change.
pub fn App.dismiss_undo_notice(edit self) {
  if @notice == undo_notice { @notice.clear() }
}

pub fn App.open(edit self, page: Page) {
  @place = Place { page, plot: @place.plot }
  if page is :corners and @has_plot() { @select_last_corner() }
}

pub fn App.open_obstacle(edit self) {
  @place.layer = :obstacle(@place.line)
  @select_last_corner()
}

// Goes back from an obstacle to the list of them, or from that to the page.
pub fn App.close_layer(edit self) {
  @place = match @place.layer {
    :obstacle(page_line) => Place { ..@place, layer: :obstacles, line: page_line }
    :obstacles | :page => Place { ..@place, layer: :page }
  }
}

// Moves the selection in the screen's list. It stays put under an entry, which is about what's
// selected.
pub fn App.select(edit self, at: Size) {
  if @entry is not none { return }
  if @place.page is :plots {
    @place.plot = at
  } else if @place.layer is :obstacles {
    @place.obstacle = at
  } else {
    @place.line = at
  }
}

// New corners go after the selected one, and are usually entered in order.
fn App.select_last_corner(edit self) { @place.line = max(@corners().size - 1, 0) }

pub fn App.has_plot(self) -> Bool { not @form.plots.is_empty() }
pub fn App.plot(self) -> read Plot { @form.plots[@place.plot] }
pub fn App.obstacle(self) -> read Obstacle { @plot().obstacles[@place.obstacle] }
pub fn App.findings(self) -> read Findings { @results.plots[@place.plot] }

// The corners that the adviser is working on: the open obstacle's, or else the selected plot's.
pub fn App.corners(self) -> [Corner] {
  if @place.is_in_obstacle() { @obstacle().corners } else { @plot().corners }
}

pub fn App.begin(edit self, target: Target) {
  @entry = match target {
    :new_plot | :new_obstacle | :new_corner(_) => Entry { target }
    :field(field) => Entry {
      target,
      text: field.get(@form, @place.plot),
      choices: field.choices(@tables.value),
    }
    :obstacle_field(field) => Entry {
      target,
      text: field.get(@obstacle()),
      choices: field.choices(),
    }
    :corner(at) => Entry { target, text: fields.corner_text(@corners()[at]) }
  }
}

// Every plot is still there, and only the one that was selected may have changed.
spec fn App.keeps_unselected_plots(self, before: App) -> Bool {
  @form.plots.size >= before.form.plots.size
    and every at, plot in before.form.plots { at == before.place.plot or @form.plots[at] == plot }
}

// Nothing has changed but the selected plot's obstacles, so its row direction is as it was.
spec fn App.keeps_all_but_obstacles(self, before: App) -> Bool {
  at = before.place.plot
  form.keeps_other_plots(before.form, @form, at)
    and if at < @form.plots.size {
      @form.plots[at] == Plot { ..before.form.plots[at], obstacles: @form.plots[at].obstacles }
    }
}

// An entry that's refused stays open, to be corrected.
pub fn App.submit(edit self) {
  claim @keeps_unselected_plots(old self)
  claim if @entry is some(open) and open.refusal is not none { @form == old @form }

  // Whatever is selected, a choice is never taken for a name that it doesn't fit.
  claim if old @entry is some(made) and not spelling.fits(made.text, made.spelled) {
    @entry is some(open) and open.refusal is not none
  }

  // A value that's accepted goes in its own field, and the rest of the plot is as it was.
  spec at = (old @place).plot
  claim if old @entry is some(made)
      and made.target is :field(field)
      and @entry is none
      and at < (old @form).plots.size
      and at < @form.plots.size {
    field.is_set_on_plot((old @form).plots[at], @form.plots[at], fields.tidy(made.text))
  }

  claim if old @entry is some(made)
      and (made.target is :new_obstacle | :obstacle_field(_)
        or (made.target.is_corner() and (old @place).is_in_obstacle())) {
    @keeps_all_but_obstacles(old self)
  }

  entry = @entry.take() else return
  {
    if not spelling.fits(entry.text, entry.spelled) { fail Refused {} }
    @apply(entry.target, entry.text)
  } catch Refused(refusal) {
    @entry = Entry { ..entry, refusal }
  }
}

fn App.apply(edit self, target: Target, text: Str) {
  match target {
    :new_plot => @add_plot(text)
    :field(field) => {
      var changed = @form
      field.set(edit changed, @place.plot, text)
      @change_to(changed)
    }
    :new_obstacle => @add_obstacle(text)
    :obstacle_field(field) => {
      var changed = @form
      field.set(edit changed.plots[@place.plot].obstacles, @place.obstacle, text)
      @change_to(changed)
    }
    // Each corner leads on to the next, until one is left blank.
    :new_corner(at) => if not text.is_blank() {
      @change_corners(:insert(at, fields.read_corner(text)))
      @place.line = at
      @begin(:new_corner(at + 1))
    }
    :corner(at) => @change_corners(:move(at, fields.read_corner(text)))
  }
}

fn App.add_plot(edit self, name: Str) {
  claim @keeps_unselected_plots(old self)

  var changed = @form
  at = changed.plots.size
  changed.plots.push(Plot { name: "" })
  Field.plot_name.set(edit changed, at, name)
  @change_to(changed)
  @place.plot = at
}

fn App.add_obstacle(edit self, name: Str) {
  claim @keeps_all_but_obstacles(old self)
  claim if fails { @form == old @form }

  var changed = @form
  edit listed = changed.plots[@place.plot].obstacles
  at = listed.size
  listed.push(Obstacle { name: "" })
  ObstacleField.obstacle_name.set(edit listed, at, name)
  @change_to(changed)
  @place.obstacle = at
}

// A plot's corners and an obstacle's differ only here: a plot's may change its row direction.
fn App.change_corners(edit self, change: CornerChange) {
  claim @keeps_unselected_plots(old self)
  claim if (old @place).is_in_obstacle() { @keeps_all_but_obstacles(old self) }

  var changed = @form
  edit plot = changed.plots[@place.plot]
  if @place.is_in_obstacle() {
    change.apply(edit plot.obstacles[@place.obstacle].corners)
  } else {
    plot.change_corners(change)
  }

  @change_to(changed)
}

pub fn App.remove_corner(edit self) {
  claim if (old @place).is_in_obstacle() {
    @keeps_all_but_obstacles(old self)
      and @obstacle().corners == (old self).obstacle().corners.without(old @place.line)
  } else {
    @keeps_unselected_plots(old self)
      and @plot().corners == (old self).plot().corners.without(old @place.line)
  }

  @change_corners(:remove(@place.line))
  @place.line = max(@place.line - 1, 0)
}

pub fn App.remove_obstacle(edit self) {
  claim @keeps_all_but_obstacles(old self)
  claim @plot().obstacles == (old self).plot().obstacles.without(old @place.obstacle)

  var changed = @form
  removed = changed.plots[@place.plot].obstacles.remove(@place.obstacle)
  @change_to(changed)
  @place.obstacle = max(min(@place.obstacle, @plot().obstacles.size - 1), 0)
  @notice = deletion_notice(removed.name)
}

fn deletion_notice(name: Str) -> Text { "{name} was deleted. Press u to bring it back." }

pub fn App.remove_plot(edit self) {
  claim @form.plots == (old @form.plots).without(old @place.plot)

  var changed = @form
  removed = changed.plots.remove(@place.plot)
  @change_to(changed)
  @place.plot = max(min(@place.plot, @form.plots.size - 1), 0)
  @notice = deletion_notice(removed.name)
}

// With none, the plot goes back to getting the best recommendation.
pub fn App.choose_rootstock(edit self, name: Text?) {
  claim @keeps_unselected_plots(old self)
  claim @plot() == Plot { ..(old self).plot(), chosen_rootstock: name }

  var changed = @form
  changed.plots[@place.plot].chosen_rootstock = name
  @change_to(changed)
}

pub fn App.is_written_order_stale(self) -> Bool {
  :holds(written) = @order_file else return false
  not (@results.sheet is :ready(sheet) and sheet.text == written.value)
}
