// Works the page, and reads it back.
import csv
import test_tabs { BrowserTab, css }
import server/scenarios { wait }

pub const namesake_flag = "Same name as another student"

// This waits after each click, since the page drops one that comes straight after a save.
pub fn press(tab: BrowserTab, targets: [Str]) {
  for target in targets {
    tab.click(target)
    wait(1s)
  }
}

// `office` has to show the professor's list of students.
pub fn download_marks(office: BrowserTab) -> Text {
  office.click("Download the marks")
  file = office.downloads().last() else panic("it was downloaded")
  file.text()
}

// The students' rows, as a spreadsheet reads them.
pub fn spreadsheet(office: BrowserTab) -> List<List<Text>> {
  csv.rows(download_marks(office), ',')[1..].list()
}

// A student's chance, its two counts, and what one more topic would add.
pub fn panel(tab: BrowserTab) -> List<Text> { tab.texts(css(".chance-figure, .exact, .one-more")) }
