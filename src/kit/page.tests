// What a tab shows.
import test_tabs { BrowserTab, css }

// Each row of the line, as "10:00-10:30 Auk 20 At sea, In time".
pub fn rows(tab: BrowserTab) -> List<Text> {
  [starts, ends, boats, boxes, statuses, verdicts] = [
    ".start", ".end-time", ".boat-name", ".boxes strong", ".status", ".verdict",
  ].map(it => tab.texts(css(".line {it}"))) else never
  List.filled_by(
    boats.size,
    i => "{starts[i]}-{ends[i]} {boats[i]} {boxes[i]} {statuses[i]}, {verdicts[i]}",
  )
}

pub fn totals(tab: BrowserTab) -> List<Text> { tab.texts(css(".stats dd")) }

pub fn next_up(tab: BrowserTab) -> List<Text> { tab.texts(css(".next-up .big-name, .next-up p")) }

// What the open dialog says that saving will do.
pub fn outcome(tab: BrowserTab) -> Text { tab.texts(css("dialog .outcome")).join("") }

pub fn own_turns(tab: BrowserTab) -> List<Text> { tab.texts(css(".own-turn strong, .own-turn p")) }

// What the line adds below a turn's start and its status.
pub fn line_notes(tab: BrowserTab) -> List<Text> {
  tab.texts(css(".line .line-start, .line .expected"))
}

pub fn day_shown(tab: BrowserTab) -> Text { tab.texts(css("h1")).join("") }

// The warning that the auction has started, and then any link that it has.
pub fn auction_warning(tab: BrowserTab) -> Text {
  tab.texts(css("form .auction-started :is(p, a)")).join(" ")
}
