// The plan that's being edited, its history, and what's selected in it.
import storage
import extra/undo
import ../rules/bill as billing
import ../rules/equipment { Id }
import ../rules/example
import ../rules/findings as checks
import ../rules/geometry { Spot }
import ../rules/plan { Handle, Part, Plan }
import ../rules/survey { Survey }

// Older versions of the page saved the plan here. It stands in until the first change.
live old_slot = storage.slot("plan", example.wedding())

// This is the area that outlasts a crash.
live slot =
  storage.slot("plan", @old_slot.value, area: :unsent, on.outside_change: forget_history())

var history = undo.History<Plan>.new(max_steps: 200)

// How the plan would be if the drag that's under way ended now. It's never saved.
var draft: Plan? = none

// How the plan was before the latest change, so that the meters can show what that did.
var before_change: Plan? = none

var chosen: Part? = none

// The canopy that a run of arrow presses is moving, and what was under it at the first of them.
data Carry { canopy: Size, riders: List<Id> }

var carry: Carry? = none

pub live saved = @slot.value
pub live current = @draft else @saved
pub live survey = Survey.of(@current)

pub live survey_before = if @draft is none {
  @before_change.map(Survey.of)
} else {
  Survey.of(@saved)
}

pub live bill = billing.Bill.of(@survey, @current.quote)
pub live findings = checks.findings(@current, @survey)
pub live selected = if @chosen is some(part) and @current.has(part) { @chosen } else { none }
pub live is_unreadable = @slot.is_unreadable or (@slot.found is none and @old_slot.is_unreadable)
pub live can_undo = @history.can_undo()
pub live can_redo = @history.can_redo()
pub live is_dragging = @draft is not none

pub fn select(part: Part?) {
  @chosen = part
  if @carry is some(it) and part != :canopy(it.canopy) { @carry = none }
}

// Saves a changed plan, as one step to undo.
pub fn commit(next: Plan) {
  @draft = none
  if next == @saved { return }
  @history.record(@saved)
  show(next)
}

pub fn change(make_change: fn(edit Plan)) {
  var next = copy @saved
  make_change(edit next)
  commit(next)
}

// Moves something by one press of an arrow.
pub fn nudge(handle: Handle, by: Spot) {
  :canopy(canopy) = handle else return change(it => it.shift(handle, by))
  riders = if copy @carry is some(it) and it.canopy == canopy {
    it.riders
  } else {
    @saved.riders_of(canopy)
  }

  change(it => it.shift_canopy(canopy, riders, by))
  @carry = Carry { canopy, riders }
}

pub fn preview(next: Plan?) { @draft = next }

pub fn step_back() {
  var next = copy @saved
  if @history.undo(edit next) { revisit(next) }
}

pub fn step_forward() {
  var next = copy @saved
  if @history.redo(edit next) { revisit(next) }
}

// Canopies and paths go by their positions, so a selection is dropped if those may have changed.
fn revisit(next: Plan) {
  (now, then) = (@saved.ground, next.ground)
  if now.canopies.size != then.canopies.size or now.paths.size != then.paths.size { @chosen = none }
  @draft = none
  show(next)
}

fn show(next: Plan) {
  (@before_change, @carry) = (@saved, none)
  @slot.set(next)
}

// Another tab has changed the plan, and Undo here would erase its work.
fn forget_history() {
  @history.clear()
  (@draft, @before_change, @chosen, @carry) = (none, none, none, none)
}
