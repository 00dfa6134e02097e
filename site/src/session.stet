// The accepted phasing, and any refused change that's waiting for an answer. The page keeps both in
// one of these, so it can only change them by the functions here. Just `new`, `propose`,
// `set_aside` and `sift` can bring in another record, and app.stet says which parts of the page may
// use those.
import ./grouping { Change, Grouping }
import ./phasing { Phasing, Refusal, Verdict, judge, only_groups_recorded }
import ./project { Project }
import ./record { Entry, Reason, Record, Standing }
import ./sifting { is_sifted }

// Where a change came from. Evidence only gives way to other evidence, and never to a drag.
pub table Origin | may_set_aside: Bool {
  regrouping     | false
  other_site     | false
  amendment      | true
  lists          | true
}

pub type Session {
  pub readonly phasing: Phasing,
  pub readonly refusal: Refusal? = none,
  // That of the latest change.
  pub readonly origin: Origin = :regrouping,
  // A refused import as it was before the rows that it contradicts were set aside, if they were.
  unsifted: Record? = none,
}
  claim if @unsifted is some(asked) {
    @origin == :lists
      and @refusal is some(refusal)
      and is_sifted(refusal.record, asked, @phasing.record)
  }

pub fn Session.new(take phasing: Phasing) -> Session {
  claim identical(result.phasing, old phasing) and result.refusal is none

  Session { phasing }
}

// The record as it will be if the latest change goes through.
pub spec fn Session.wanted_record(self) -> Record { @refusal?.record else @phasing.record }

// The same, but with none of an import's rows set aside that the person didn't choose one by one.
pub spec fn Session.asked_record(self) -> Record { @unsifted else @wanted_record() }

pub spec fn Session.wanted_grouping(self) -> Grouping { @refusal?.grouping else @phasing.grouping }

// The record whose numbers a contradiction may cite.
pub fn Session.known_record(self) -> read Record {
  if @origin == :other_site and @refusal is some(refusal) {
    refusal.record
  } else {
    @phasing.record
  }
}

pub fn Session.regroup(edit self, change: Change) {
  // Grouping never alters the record, either now or by a remedy that's taken later.
  claim identical(@phasing.record, old @phasing.record)
  claim if succeeds { identical(@wanted_record(), old @phasing.record) }
  claim if succeeds {
    identical(@wanted_grouping(), (old @phasing.grouping).changed(change))
  }

  claim succeeds
    == ((old @phasing.grouping).allows(change)
      and only_groups_recorded(old @phasing.record, (old @phasing.grouping).changed(change)))
  claim if fails or @refusal is not none { identical(@phasing, old @phasing) }
  claim if succeeds {
    identical(@known_record(), @phasing.record) and @origin == :regrouping
  }

  @heed(@phasing.regroup(change), :regrouping)
}

// Makes the refused change after all, with a remedy's grouping. That's all that is taken from the
// remedy, and a grouping holds no evidence.
pub fn Session.resolve(edit self, grouping: Grouping) {
  claim identical(@wanted_record(), (old self).wanted_record())
  claim @origin == old @origin
  claim if old @refusal is not none { identical(@wanted_grouping(), grouping) }
  claim if old @refusal is none or @refusal is not none { identical(@phasing, old @phasing) }

  if @refusal is some(refusal) { @heed(refusal.retry(grouping), @origin, unsifted: @unsifted) }
}

pub fn Session.dismiss(edit self) {
  claim identical(@phasing, old @phasing) and @refusal is none

  (@refusal, @unsifted) = (none, none)
}

pub fn Session.propose(edit self, project: Project, origin: Origin) {
  claim identical(@wanted_record(), project.record)
  claim identical(@wanted_grouping().groups, project.grouping.groups)
  claim every number, _ in project.record.deposits {
    @wanted_grouping().homes.get(number) == project.grouping.homes.get(number)
  }

  claim if @refusal is not none { identical(@phasing, old @phasing) }
  claim identical(
    @known_record(),
    if origin == :other_site { project.record } else { @phasing.record },
  )
  claim @origin == origin

  @heed(project.judge(), origin)
}

// Tries the refused change again without this entry. A row that an import had set aside may now
// stand, so those are chosen afresh. But if that would take another, the person has to agree again.
pub fn Session.set_aside(edit self, entry: Entry, reason: Reason) {
  claim if old @refusal is none or old @origin is :regrouping | :other_site {
    identical(self, old self)
  } else {
    every other: Entry {
      @wanted_record().standing(other) == (old self).standing_without(entry, reason, other)
        or ((old self).was_sifted_out(other)
          and @wanted_record().standing(other) == some(:aside(sifting.reason))
          and sifting.cannot_stand(other, @wanted_record()))
    }
  }

  claim identical(@wanted_grouping(), (old self).wanted_grouping()) and @origin == old @origin
  claim if @refusal is not none { identical(@phasing, old @phasing) }

  refusal = @refusal else return
  if not @origin.may_set_aside { return }
  var asked = copy (@unsifted else refusal.record)
  asked.set_aside(entry, reason)
  if @unsifted is not none {
    rest = sifting.sifted(asked, @phasing.record)
    if rest.entries_aside().all(row => row == entry or not refusal.record.is_in_force(row)) {
      @heed(judge(rest, refusal.grouping), @origin, unsifted: asked)
      return
    }
  }

  @heed(judge(asked, refusal.grouping), @origin)
}

pub spec fn Session.standing_without(
  self,
  entry: Entry,
  reason: Reason,
  other: Entry,
) -> Standing? {
  asked = @asked_record()
  if other == entry and asked.has(entry) { some(:aside(reason)) } else { asked.standing(other) }
}

pub spec fn Session.was_sifted_out(self, row: Entry) -> Bool {
  @asked_record().is_in_force(row) and not @wanted_record().is_in_force(row)
}

// Tries a refused import again, without the rows that contradict those before them.
pub fn Session.sift(edit self) {
  claim if old @refusal is none or old @origin != :lists {
    identical(self, old self)
  } else {
    is_sifted(@wanted_record(), (old self).asked_record(), old @phasing.record)
  }

  claim identical(@wanted_grouping(), (old self).wanted_grouping()) and @origin == old @origin
  claim if @refusal is not none { identical(@phasing, old @phasing) }

  refusal = @refusal else return
  if @origin != :lists { return }
  asked = copy (@unsifted else refusal.record)
  @heed(judge(sifting.sifted(asked, @phasing.record), refusal.grouping), :lists, unsifted: asked)
}

fn Session.heed(
  edit self,
  take verdict: Verdict,
  take origin: Origin,
  take unsifted: Record? = none,
) {
  proved require if unsifted is some(asked) {
    origin == :lists and is_sifted(verdict.record(), asked, @phasing.record)
  }

  @origin = origin
  match take verdict {
    :accepted(next) => (@phasing, @refusal, @unsifted) = (next, none, none)
    :refused(reason) => (@refusal, @unsifted) = (reason, unsifted)
  }
}
