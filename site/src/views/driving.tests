// Opens the page and works its controls, for the tests of other files.
import test_tabs { BrowserTab, css, open_blank_tab }

// The slider of fluorite's second family.
pub const octahedron = "Distance of octahedron 111"

// A row of the table of angles, counting from 1.
pub fn angle_row(number: Int) -> Text { css(".angles tbody tr:nth-child({number})") }

// Opens the page for someone who prefers less motion, so that the crystal doesn't spin.
pub fn open_still(has_touch_screen: Bool = false) -> BrowserTab {
  tab = open_blank_tab()
  tab.set_reduced_motion(true)
  if has_touch_screen { tab.add_touch_screen() }
  tab.visit("/")
  tab
}

pub fn rename(tab: BrowserTab, typed: Str) {
  tab.click("Name this crystal")
  tab.type("Name", typed)
  tab.press("enter")
}
