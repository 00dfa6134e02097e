// Targets and steps that the page tests share.
import test_tabs { BrowserTab, css }

pub fn group_row(name: Str) -> Text { css(".groups .name", text: name) }
pub fn deposit_row(number: Int) -> Text { css("[role=treeitem] .number", text: "{number}") }
pub fn picked(tab: BrowserTab) -> List<Text> { tab.texts(css(".item.picked .number")) }
