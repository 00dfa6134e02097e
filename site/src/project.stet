// An excavation as it's saved. Orders and dates are never saved, and are worked out again instead.
import json { Json }
import ./evidence
import ./grouping { Grouping }
import ./phasing { Phasing, Verdict, judge }
import ./record { Record }

pub data Project { record: Record, grouping: Grouping }
pub Project is Json

pub fn Project.of(phasing: Phasing) -> Project {
  Project { record: phasing.record, grouping: phasing.grouping }
}

// A deposit that has left the record leaves its group too.
pub fn Project.judge(self) -> Verdict {
  claim identical(result.record(), @record)
    and identical(result.grouping().groups, @grouping.groups)
  claim every number, _ in @record.deposits {
    result.grouping().homes.get(number) == @grouping.homes.get(number)
  }

  var grouping = copy @grouping
  grouping.keep_only(Set.of(@record.deposits.keys()))
  judge(@record, grouping)
}

// Saved text that contradicts itself can only have been edited by hand, and counts as unreadable.
pub fn read_saved(text: Str) -> Project? {
  found = try json.try_decode<Project>(text)
  if found.judge() is :accepted(_) { found } else { none }
}

// A copy that has a circle is still read, so that it can be shown as a contradiction. But two dates
// of one deposit that disagree leave it no year at all, as a date that ends before it begins would,
// so either makes a copy malformed. Decoding only catches the second, since a Record has to be able
// to hold a typed or imported date that disagrees, until the person has chosen which to set aside.
pub fn read_copy(text: Str) -> Project? {
  found = try json.try_decode<Project>(text)
  if evidence.disagreement(found.record) is none { found } else { none }
}
