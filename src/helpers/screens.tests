// Works the page, and reads it back.
import test_tabs { BrowserTab, css }

pub fn panel(tab: BrowserTab) -> List<Text> { tab.texts(css(".chance-figure, .exact, .one-more")) }
