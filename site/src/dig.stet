// The excavation that's open. Every change to it comes through here, to be judged and then saved.
import storage
import extra/undo { History }
import widgets/toasts
import ./chronology { Spans }
import ./grouping { Change, Grouping }
import ./phasing { Phasing }
import ./project { Project }
import ./record { Record }
import ./sample
import ./session { Session }

live saved = storage.slot(
  "excavation",
  Project.of(sample.excavation()),
  from_text: project.read_saved,
  area: :unsent,
  on.outside_change: follow_other_tab(),
)

var session = saved_session()
var history = History<Project>.new(200)

pub live phasing = @session.phasing
pub live refusal = @session.refusal
pub live record = @phasing.record
pub live grouping = @phasing.grouping
pub live spans = Spans(@phasing)
pub live loose = @record.deposits.keys().filter(number => not @grouping.homes.has(number)).sorted()
pub live can_undo = @history.can_undo()
pub live can_redo = @history.can_redo()
pub live is_save_unreadable = @saved.is_unreadable

fn reopen(earlier: Project) -> Phasing {
  :accepted(opened) = earlier.judge() else panic("only what was accepted is kept")
  opened
}

fn saved_session() -> Session { Session(reopen(@saved.value)) }

// Undo and any remedy on offer are forgotten, since they would erase the other tab's work.
fn follow_other_tab() {
  @session = saved_session()
  @history.clear()
}

// Returns whether the change was made.
pub fn regroup(change: Change) -> ignorable Bool {
  before = Project.of(@phasing)
  @session.regroup(change) catch misfit {
    toasts.show(misfit.message(), kind: :warning)
    return false
  }

  keep_if_accepted(before)
}

// Makes the refused change with this grouping in place of its own.
pub fn resolve(remedied: Grouping) {
  before = Project.of(@phasing)
  @session.resolve(remedied)
  keep_if_accepted(before)
}

pub fn dismiss_refusal() { @session.dismiss() }

// Puts the same groups on a changed record, and returns whether the change was made.
pub fn amend(amended: Record) -> ignorable Bool {
  propose(Project { record: amended, grouping: @grouping })
}

// Puts another site in this one's place.
pub fn open(other: Project) { propose(other) }

fn propose(wanted: Project) -> ignorable Bool {
  before = Project.of(@phasing)
  @session.propose(wanted)
  keep_if_accepted(before)
}

fn keep_if_accepted(before: Project) -> ignorable Bool {
  if @refusal is not none { return false }
  after = Project.of(@phasing)
  if after != before { @history.record(before) }
  @saved.set(after)
  true
}

pub fn undo() {
  var present = Project.of(@phasing)
  if @history.undo(edit present) { restore(present) }
}

pub fn redo() {
  var present = Project.of(@phasing)
  if @history.redo(edit present) { restore(present) }
}

fn restore(earlier: Project) {
  @session = Session(reopen(earlier))
  @saved.set(earlier)
}
