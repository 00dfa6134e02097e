import ./fixtures { accepted, groups_of, random_phasing, record_of }

fn whole_plan(phasing: Phasing) -> Plan { plan(phasing, numbering.numbers(phasing)) }

fn frame_of(level: Plan, id: Int) -> Frame {
  (level.groups.first_where(placed => placed.id == id) else panic("it is drawn")).frame
}

fn check_level(phasing: Phasing, level: Plan, parent: Int?) {
  expect level.groups.map(placed => placed.id).sorted()
    == phasing.grouping.groups_in(parent).sorted()
  for drawn in level.lines {
    (upper, lower) = (frame_of(level, drawn.later), frame_of(level, drawn.earlier))
    expect upper.y + upper.height < lower.y
    expect drawn.path.starts_with("M{middle(upper)} {upper.y + upper.height}")
    expect drawn.path.split('C').list().last()?.contains(" {middle(lower)} ") == true
    expect drawn.path.ends_with("V{lower.y}")
  }

  for placed in level.groups { check_level(phasing, placed.inside, placed.id) }
}

fn middle(frame: Frame) -> Text { (frame.x + frame.width / 2.0).to_fixed(1) }

test "every group is drawn, and each line runs down from its later group to its earlier" (
  seed: u32,
) {
  phasing = random_phasing(seed, 12) else return
  check_level(phasing, whole_plan(phasing), none)
}

test "a line is dashed if any link of its chain is a date, unless observations would do" {
  var record = record_of([[1, 2]])
  record.date(2, 10, 20)
  record.date(3, 30, 40)
  grouping = groups_of(:phase, [[1], [3]])
  expect whole_plan(accepted(record, grouping)).lines.map(it => it.needs_dates) == [true]

  for (upper, lower) in [(4, 1), (5, 4), (3, 5)] { record.observe(upper, lower) }
  expect whole_plan(accepted(record, grouping)).lines.map(it => it.needs_dates) == [false]
}

test "a long name keeps as many letters in any alphabet" {
  letter = each("a", "ó", "Γ")
  expect shortened(letter.repeat(26)) == letter.repeat(26)
  expect shortened(letter.repeat(27)) == "{letter.repeat(25)}…"
}
