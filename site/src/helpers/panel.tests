// What the page tests use to read the panel.
import test_tabs { BrowserTab, css, role }

pub const invitation = "Click or tap the window to place a pin. Or press K."
pub const has_the_bead = "The apprentice has the bead. Steer to take over."

pub fn forecast_shown(tab: BrowserTab) -> List<Text> { tab.texts(css(".forecast p")) }

pub fn seconds_shown(tab: BrowserTab) -> Int {
  tab.texts(role(:timer))[0].to_int() else panic("the timer isn't a number")
}

// The small print at the end of each checklist's rows, as in "2 so far".
pub fn standings(tab: BrowserTab) -> List<Text> { tab.texts(css(".checklist small")) }

// The count at the bell, with a row such as "A 11 0 Ruby" for each pane.
pub fn rows(tab: BrowserTab) -> List<Text> { tab.texts(css(".returns tbody tr")) }

// None of it is scrolled out of the panel.
pub fn is_in_view(tab: BrowserTab, target: Str) -> Bool {
  (box, panel) = (tab.bounding_box(target), tab.bounding_box(css(".panel")))
  panel.y <= box.y and box.y + box.height <= panel.y + panel.height
}
