// For trying a field with each way that someone might type a number.
import test_tabs { BrowserTab }
import ./accounts { sign_in_by_form }

// Ways to type a number on either side of Auk's 20, and some that aren't a number of boxes.
pub const spellings: List<Text> = [
  "15", "25", " 015 ", "+25", "1,000", "1.000", "1 000", "１５", "２５", "١٥", "٢٥", "25\u{a0}",
  "25.0", "1e2", "-25", "10000", "",
]

pub fn anns_tab_in(language: Str) -> BrowserTab {
  tab = test_tabs.open_blank_tab()
  tab.set_language(language)
  tab.visit("/")
  sign_in_by_form(tab, "ann", "a-password")
  tab
}
