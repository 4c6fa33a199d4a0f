// What the page tests do to the page, and read back from it.
import test_tabs { BrowserTab, css, role }

pub fn play(tab: BrowserTab, note: Str) { tab.click(role(:button, note)) }

// The held notes, from the oldest to the newest.
pub fn held(tab: BrowserTab) -> Text { tab.texts(css(".held b")).join(" ") }

// The keys that are lit on the keyboard, from the lowest to the highest.
pub fn lit(tab: BrowserTab) -> Text { tab.texts(css(".key[aria-pressed=true] .name")).join(" ") }

pub fn notice(tab: BrowserTab) -> Text { tab.texts(css(".desk [role=status]")).join("") }
