// The accepted phasing, and any refused change that's waiting for an answer. The page keeps both in
// one of these, so it can only change them by the functions here. Just `new`, `propose` and
// `set_aside` can bring in another record, and app.stet says which parts of the page may use those.
import ./grouping { Change, Grouping }
import ./phasing { Phasing, Refusal, Verdict, judge, only_groups_recorded }
import ./project { Project }
import ./record { Entry, Reason, Record, changes_only }

// Where a change came from. Evidence only gives way to other evidence, and never to a drag.
pub table Origin | may_set_aside: Bool {
  regrouping     | false
  other_site     | false
  amendment      | true
}

pub type Session {
  pub readonly phasing: Phasing,
  pub readonly refusal: Refusal? = none,
  // That of the latest change.
  pub readonly origin: Origin = :regrouping,
}

pub fn Session.new(take phasing: Phasing) -> Session {
  claim identical(result.phasing, old phasing) and result.refusal is none

  Session { phasing }
}

// The record as it will be if the latest change goes through.
pub spec fn Session.wanted_record(self) -> Record { @refusal?.record else @phasing.record }

pub spec fn Session.wanted_grouping(self) -> Grouping { @refusal?.grouping else @phasing.grouping }

// The record whose numbers a contradiction may cite.
pub fn Session.known_record(self) -> read Record {
  if @origin == :other_site and @refusal is some(refusal) {
    refusal.record
  } else {
    @phasing.record
  }
}

pub fn Session.regroup(edit self, change: Change) {
  // Grouping never alters the record, either now or by a remedy that's taken later.
  claim identical(@phasing.record, old @phasing.record)
  claim if succeeds { identical(@wanted_record(), old @phasing.record) }
  claim if succeeds {
    identical(@wanted_grouping(), (old @phasing.grouping).changed(change))
  }

  claim succeeds
    == ((old @phasing.grouping).allows(change)
      and only_groups_recorded(old @phasing.record, (old @phasing.grouping).changed(change)))
  claim if fails or @refusal is not none { identical(@phasing, old @phasing) }
  claim if succeeds {
    identical(@known_record(), @phasing.record) and @origin == :regrouping
  }

  @heed(@phasing.regroup(change))
  @origin = :regrouping
}

// Makes the refused change after all, with a remedy's grouping. That's all that is taken from the
// remedy, and a grouping holds no evidence.
pub fn Session.resolve(edit self, grouping: Grouping) {
  claim identical(@wanted_record(), (old self).wanted_record())
  claim @origin == old @origin
  claim if old @refusal is not none { identical(@wanted_grouping(), grouping) }
  claim if old @refusal is none or @refusal is not none { identical(@phasing, old @phasing) }

  if @refusal is some(refusal) { @heed(refusal.retry(grouping)) }
}

pub fn Session.dismiss(edit self) {
  claim identical(@phasing, old @phasing) and @refusal is none

  @refusal = none
}

pub fn Session.propose(edit self, project: Project, origin: Origin) {
  claim identical(@wanted_record(), project.record)
  claim identical(@wanted_grouping().groups, project.grouping.groups)
  claim every number, _ in project.record.deposits {
    @wanted_grouping().homes.get(number) == project.grouping.homes.get(number)
  }

  claim if @refusal is not none { identical(@phasing, old @phasing) }
  claim identical(
    @known_record(),
    if origin == :other_site { project.record } else { @phasing.record },
  )
  claim @origin == origin

  @heed(project.judge())
  @origin = origin
}

// Tries the refused change again without this entry.
pub fn Session.set_aside(edit self, entry: Entry, reason: Reason) {
  claim if old @refusal is none or old @origin is :regrouping | :other_site {
    identical(self, old self)
  } else {
    changes_only((old self).wanted_record(), @wanted_record(), entry, :aside(reason))
  }

  claim identical(@wanted_grouping(), (old self).wanted_grouping()) and @origin == old @origin
  claim if @refusal is not none { identical(@phasing, old @phasing) }

  refusal = @refusal else return
  if not @origin.may_set_aside { return }
  var record = copy refusal.record
  record.set_aside(entry, reason)
  @heed(judge(record, refusal.grouping))
}

fn Session.heed(edit self, take verdict: Verdict) {
  match take verdict {
    :accepted(next) => (@phasing, @refusal) = (next, none)
    :refused(reason) => @refusal = reason
  }
}
