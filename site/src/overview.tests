import test_tabs { css }
import ./fixtures { groups_of, record_of }
import ./pages { open_site }

with test_tabs

test "the overview only says that nothing is unordered when nothing is" {
  is_joined = each(true, false)
  record = record_of(if is_joined { [[1, 2]] } else { [] })
  tab = open_site(record, groups_of(:phase, [[1], [2]]))
  expect tab.is_visible("No two groups are left unordered.") == is_joined
  expect tab.is_visible("A and B") != is_joined
}

test "the unordered pairs that there's no room to list are counted" {
  var grouping = groups_of(:phase, [[], [], [], []])
  for name in ["E", "F"] { grouping = grouping.changed(:gather([], :phase, name, none)) }

  // Six groups make fifteen pairs.
  tab = open_site(record_of([]), grouping)
  expect tab.count(css(".open-questions .name")) == 12 and tab.is_visible("and 3 more")
}
