// Steps that the page tests share.
import test_tabs { BrowserTab, css }

pub fn choose(tab: BrowserTab, item: Str) {
  tab.click("Contests")
  tab.click(item)
}

pub fn headline(tab: BrowserTab) -> Text { tab.texts(css("h1")).join("") }
