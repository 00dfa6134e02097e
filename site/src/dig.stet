// The excavation that's open. Every change to it comes through here, to be judged and then saved.
import storage
import extra/undo { History }
import widgets/toasts
import ./chronology { Spans }
import ./grouping { Change, Grouping }
import ./numbering
import ./phasing { Phasing }
import ./project { Project }
import ./record { Entry, Reason, Record }
import ./sample
import ./session { Origin, Session }
import ./unread_saves

pub const undo_limit = 200

live saved = storage.slot(
  unread_saves.site_key,
  Project.of(sample.excavation()),
  from_text: project.read_saved,
  area: :unsent,
  on.outside_change: follow_other_tab(),
)

var session = saved_session()
var history = History<Project>.new(undo_limit)

pub live phasing = @session.phasing
pub live refusal = @session.refusal
pub live origin = @session.origin
pub live known_record = @session.known_record()
pub live record = @phasing.record
pub live grouping = @phasing.grouping
pub live spans = Spans(@phasing)
pub live phase_numbers = numbering.numbers(@phasing)
pub live loose = @record.deposits.keys().filter(number => not @grouping.homes.has(number)).sorted()
pub live can_undo = @history.can_undo()
pub live can_redo = @history.can_redo()
pub live is_save_unreadable = @saved.is_unreadable
pub live is_sample_standing_in = @saved.is_unreadable and @saved.found is none
pub live has_save_failed = @saved.has_failed

fn reopen(earlier: Project) -> Phasing {
  :accepted(opened) = earlier.judge() else panic("only what was accepted is kept")
  opened
}

fn saved_session() -> Session { Session(reopen(@saved.value)) }

// Undo and any remedy on offer are forgotten, since they would erase the other tab's work. But if
// nothing is saved, as after a discard, the open site stays, and is saved unless it's the sample.
fn follow_other_tab() {
  if @saved.found is none {
    if Project.of(@phasing) != @saved.value { save(Project.of(@phasing)) }
    return
  }

  @session = saved_session()
  @history.clear()
}

// Returns whether the change was made.
pub fn regroup(change: Change) -> ignorable Bool {
  take_step(it => it.regroup(change)) catch misfit {
    toasts.show(misfit.message(), kind: :warning)
    false
  }
}

// Makes the refused change with this grouping in place of its own.
pub fn resolve(remedied: Grouping) { take_step(it => it.resolve(remedied)) }

// Tries the refused change again without this entry.
pub fn retry_without(entry: Entry, reason: Reason) { take_step(it => it.set_aside(entry, reason)) }

// Tries the refused import again without the rows that are contradicted.
pub fn sift() { take_step(it => it.sift()) }

pub fn dismiss_refusal() { @session.dismiss() }

// Puts the same groups on a changed record, and returns whether the change was made.
pub fn amend(amended: Record) -> ignorable Bool {
  propose(Project { record: amended, grouping: @grouping }, :amendment)
}

// The same, for a record that has had lists added to it.
pub fn take_lists(larger: Record) {
  propose(Project { record: larger, grouping: @grouping }, :lists)
}

// Puts another site in this one's place.
pub fn open(other: Project) { propose(other, :other_site) }

fn propose(wanted: Project, source: Origin) -> ignorable Bool {
  take_step(it => it.propose(wanted, source))
}

// Returns whether the step was accepted. If so it's saved, and Undo can take back what it changed.
fn take_step<E>(step: fn(edit Session) fails E) -> ignorable Bool fails E {
  before = Project.of(@phasing)
  step(edit @session)
  if @refusal is not none { return false }
  after = Project.of(@phasing)
  if after != before { @history.record(before) }
  save(after)
  true
}

pub fn undo() {
  var present = Project.of(@phasing)
  if @history.undo(edit present) { restore(present) }
}

pub fn redo() {
  var present = Project.of(@phasing)
  if @history.redo(edit present) { restore(present) }
}

fn restore(earlier: Project) {
  @session = Session(reopen(earlier))
  save(earlier)
}

pub fn retry_failed_save() {
  if @saved.has_failed { save(Project.of(@phasing)) }
}

// Saving may move a text that can't be read to another key.
fn save(present: Project) {
  @saved.set(present)
  unread_saves.look_at_storage()
}
