// What the page tests share.
import json
import test_tabs { BrowserTab, css, open_blank_tab }
import ./rules/fixtures { small_month }
import ./rules/month { Month }

pub fn open_month(month: Month = small_month()) -> BrowserTab {
  tab = open_blank_tab()
  tab.visit("/")
  tab.store(:local, "month", json.encode(month))
  tab.reload()
  tab
}

pub fn total(tab: BrowserTab) -> Text { tab.texts(css(".grand-total")).join("|") }
