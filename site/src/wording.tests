import ./fixtures { random_site }
import ./phasing { judge }
import ./remedies { suggest }

test "the sentences of every split name just the groups that it makes" (seed: u32) {
  (record, grouping) = random_site(seed, 20)
  :refused(refusal) = judge(record, grouping) else return
  for remedy in suggest(refusal) {
    :split(cuts) = remedy.plan else continue
    said = split_sentences(grouping, remedy.outcome, cuts).join(" ")
    for id, group in remedy.outcome.grouping.groups {
      expect said.contains("“{group.name}”") == not grouping.groups.has(id)
    }
  }
}
