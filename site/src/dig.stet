// The excavation that's open. Every change to it comes through here, to be judged and then saved.
import storage
import extra/undo { History }
import widgets/toasts
import ./chronology { Spans }
import ./grouping { Change }
import ./phasing { Phasing, Refusal, Verdict }
import ./project { Project }
import ./record { Record }
import ./sample

live saved = storage.slot(
  "excavation",
  Project.of(sample.excavation()),
  from_text: project.read_saved,
  area: :unsent,
  on.outside_change: follow_other_tab(),
)

pub var phasing = reopen(@saved.value)
pub var refusal: Refusal? = none
var history = History<Project>.new(200)

pub live record = @phasing.record
pub live grouping = @phasing.grouping
pub live spans = Spans(@phasing)
pub live loose = @record.deposits.keys().filter(number => not @grouping.homes.has(number)).sorted()
pub live can_undo = @history.can_undo()
pub live can_redo = @history.can_redo()
pub live is_save_unreadable = @saved.is_unreadable

fn reopen(earlier: Project) -> Phasing {
  :accepted(opened) = earlier.judge() else panic("only what was accepted is kept")
  opened
}

// Undo and any remedy on offer are forgotten, since they would erase the other tab's work.
fn follow_other_tab() {
  @phasing = reopen(@saved.value)
  @history.clear()
  @refusal = none
}

// Returns whether the change was made.
pub fn regroup(change: Change) -> ignorable Bool {
  verdict = @phasing.regroup(change) catch misfit {
    toasts.show(misfit.message(), kind: :warning)
    return false
  }

  heed(verdict)
}

// Puts the same groups on a changed record, and returns whether the change was made.
pub fn amend(amended: Record) -> ignorable Bool {
  heed(Project { record: amended, grouping: @grouping }.judge())
}

pub fn open(other: Project) { _ = heed(other.judge()) }

fn heed(verdict: Verdict) -> Bool {
  match verdict {
    :accepted(next) => adopt(next)
    :refused(reason) => @refusal = reason
  }

  verdict is :accepted(_)
}

pub fn adopt(next: Phasing) {
  if Project.of(next) != Project.of(@phasing) { @history.record(Project.of(@phasing)) }
  show(next)
}

fn show(next: Phasing) {
  @saved.set(Project.of(next))
  @phasing = next
  @refusal = none
}

pub fn dismiss_refusal() { @refusal = none }

pub fn undo() {
  var present = Project.of(@phasing)
  if @history.undo(edit present) { show(reopen(present)) }
}

pub fn redo() {
  var present = Project.of(@phasing)
  if @history.redo(edit present) { show(reopen(present)) }
}
