// Reads the board and a slot's dialogs, and fills those in.
import test_tabs { BoundingBox, BrowserTab, css }
import ../../share/uk_time
import ./times { at }

// ## The board

// The verdict, and then the title and size of each group of slots.
pub fn headings(tab: BrowserTab) -> List<Text> { tab.texts(css("h1, h2")) }

// Who is last out and next in, and how long the desk is unwatched.
pub fn banner(tab: BrowserTab) -> Text { tab.texts(css(".banner dd")).join(" | ") }

// What each row says about going stale, such as "Stale for 3h 30m" and "From 02:30 tomorrow".
pub fn outlook(tab: BrowserTab) -> List<Text> { tab.texts(css(".outlook > *")) }

// ## A slot's dialog

pub const dialog_overtaken = "This slot has changed since you opened it"

// The forecast, and any warning.
pub fn alerts(tab: BrowserTab) -> List<Text> { tab.texts(css("dialog .alert")) }

// What has changed since the dialog opened: any new wording, and each list's title and wordings.
pub fn news(tab: BrowserTab) -> List<Text> {
  tab.texts(css(".overtaken :is(.wording, .waiting-title, .words)"))
}

pub fn typed_expiry(tab: BrowserTab) -> (Text, Text) { (tab.value("Day"), tab.value("UK time")) }

pub fn type_expiry(tab: BrowserTab, time: Str) {
  tab.type("Day", "{uk_time.date_of(at(time))}")
  tab.type("UK time", time)
}

pub fn is_within(inner: BoundingBox, top: F64, bottom: F64) -> Bool {
  top <= inner.y and inner.y + inner.height <= bottom
}

// Whether there are `count` matches, all of which can be seen without scrolling.
pub fn are_in_view(tab: BrowserTab, selector: Str, count: Int, window_height: Int) -> Bool {
  (frame, found) = (tab.bounding_box(css("dialog")), tab.bounding_boxes(css(selector)))
  is_within(frame, 0.0, F64(window_height))
    and found.size == count
    and found.all(box => is_within(box, frame.y, frame.y + frame.height))
}
