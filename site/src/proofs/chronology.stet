// Lemmas about date ranges.
part of chronology

proof fn passes_through_observation(thread: Thread, phasing: Phasing, seen: Observation) {
  require thread.follows(phasing) and is_recorded(phasing.record, :observed(seen))
  claim thread.at(:laid(seen.lower)).leads_to(thread.at(:laid(seen.upper)))
}

proof fn passes_through_groups(thread: Thread, phasing: Phasing, a: Int, b: Int) {
  require thread.follows(phasing)
  claim if follows_by_group(phasing, a, b) { thread.at(:laid(a)).leads_to(thread.at(:laid(b))) }

  prove every earlier in phasing.grouping.holders(:deposit(a)) {
    every later in phasing.grouping.holders(:deposit(b)) {
      if phasing.is_just_before(earlier, later) {
        thread.at(:laid(a)).leads_to(thread.at(:ends(earlier)))
          and thread.at(:ends(earlier)).leads_to(thread.at(:begins(later)))
          and thread.at(:begins(later)).leads_to(thread.at(:laid(b)))
      }
    }
  }
}
