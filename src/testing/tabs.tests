// Steps to take in a tab, and ways to read its screen back.
import test_tabs { BrowserTab, css }
import server/scenarios { wait }

pub fn click_each(tab: BrowserTab, labels: [Str]) {
  for label in labels { tab.click(label) }
}

// The tab misses what its person does on another device.
pub fn click_while_behind(tab: BrowserTab, label: Str, elsewhere: fn()) {
  tab.set_network(:offline)
  elsewhere()
  tab.click(label)
  tab.set_network(:ok)
  wait(20s)
}

pub fn move_up(tab: BrowserTab, name: Str) {
  tab.click("Move {name}")
  tab.press("up")
  tab.press("enter")
}

// Returns each row of the table on the screen, as the cells that have text.
pub fn table_rows(tab: BrowserTab) -> List<Text> {
  width = tab.count(css("thead th"))
  if width == 0 { return [] }
  tab.texts(css("tbody td"))
    .chunks(width)
    .map(row => row.filter(it => not it.is_blank()).join(" | "))
}
