import test_tabs { css, open_tab }
import ../helpers { hourly_text, manual_text, open_station, saved_records, store_records }

with test_tabs

test "pasted records take the example's place, without its decisions or its boundary" {
  tab = open_tab("/")
  tab.click("Settle")
  tab.click("Paste your own records")
  tab.paste("Hand-read record", manual_text)
  tab.paste("Automatic record", hourly_text())
  tab.click("Use these records")
  expect tab.value("The gauge is read at") == "09:00" and tab.is_disabled("Undo")
  tab.reload()
  expect tab.texts(css(".queue small")).first_items(3)
    == ["3–5 Jul 2024", "7 Jul 2024", "9 Jul 2024"]
  expect tab.count(css(".lapsed, .example")) == 0
  tab.click("Records")
  expect tab.texts(css(".summary"))
    == ["6 days read, 4 missing, 1–10 Jul 2024", "239 hours read, 1 missing, 30 Jun – 10 Jul 2024"]
}

test "a paste that can't be used says why, and waits while another screen is open" {
  tab = open_tab("/")
  tab.click("Paste your own records")
  expect tab.is_disabled("Use these records")
  tab.type("Hand-read record", "rain\nlots")
  expect tab.is_visible("No line begins with a date such as 2024-07-03.")
  tab.type("Hand-read record", "2023-07-01,4\n2023-07-02,wet")
  expect tab.texts(css(".problems li"))
    == ["Line 2 has no depth that can be read as millimeters: 2023-07-02,wet"]

  tab.type("Automatic record", "2024-07-01,4")
  expect tab.is_visible("The automatic record has no hours yet.")
  tab.type("Automatic record", "")
  tab.paste("Automatic record", hourly_text())
  tab.click("Episodes")
  tab.click("Records")
  expect tab.is_visible("The two records have no dates in common.")
  expect tab.is_disabled("Use these records")
}

test "a mistyped first row is listed, and so are both lines for a date in doubt" {
  tab = open_tab("/")
  tab.click("Paste your own records")
  tab.paste("Hand-read record", "date,mm\nl/07/2024,4\n2024-07-02,0\n2024-07-02,4O.5")
  expect tab.texts(css(".summary")) == ["0 days read, 1 missing, 2 Jul 2024"]
  expect tab.texts(css(".problems li")) == [
    "Line 2 doesn't begin with a date such as 2024-07-03: l/07/2024,4",
    "Line 3 shares its date or hour with a line that can't be used: 2024-07-02,0",
    "Line 4 has no depth that can be read as millimeters: 2024-07-02,4O.5",
  ]
}

test "dates are read in the order that's chosen" {
  tab = open_tab("/")
  tab.click("Paste your own records")
  tab.type("Hand-read record", "07/01/2024,4\n07/02/2024,5")
  expect tab.texts(css(".summary")) == ["2 days read, 30 missing, 7 Jan – 7 Feb 2024"]
  tab.type("03/07/2024 means", "March 7 (month first)")
  expect tab.texts(css(".summary")) == ["2 days read, 0 missing, 1–2 Jul 2024"]
}

test "a file comes back byte for byte after its episodes are settled" {
  original = "\u{feff}{manual_text}\nsigned, the observer  \n".replace("\n", "\r\n")
  tab = open_tab("/")
  tab.click("Paste your own records")
  tab.add_file("photo.jpg", "image/jpeg", [0xff, 0xd8])
  tab.add_file("book.csv", "text/csv", original.bytes)
  tab.drop_files(css("[data-gauge=hand_read]"), ["photo.jpg"])
  expect tab.has_text(css("[role=alert].danger"), "isn't UTF-8")
  tab.drop_files(css("[data-gauge=hand_read]"), ["book.csv"])
  tab.paste("Automatic record", hourly_text())
  tab.click("Use these records")
  tab.click("Episodes")
  for _ in 0..3 { tab.click("Settle") }

  tab.reload()
  tab.click("Records")
  tab.click("Download the hand-read record")
  tab.click("Download the automatic record")
  expect tab.downloads().map(file => file.body.utf8_lossy()) == [original, hourly_text()]
}

test "a longer record keeps the decisions, and is only loaded if that's confirmed" {
  tab = open_station()
  tab.click("Settle")
  tab.click("Records")
  tab.click("Load other records")
  tab.paste("Hand-read record", "{manual_text}\n2024-07-11,3.0")
  tab.click("Reuse the loaded one")
  tab.click("Use these records")
  tab.press("escape")
  tab.click("Episodes")
  expect tab.count(css(".day")) == 10

  tab.click("Records")
  tab.click("Use these records")
  tab.click("Load them")
  tab.click("Episodes")
  expect tab.count(css(".day")) == 11 and tab.is_visible("1 of 3 settled")
}

test "removing the records removes their decisions, and brings back the example" {
  tab = open_station()
  tab.click("Settle")
  tab.click("Records")
  tab.click("Remove from this browser")
  tab.click("Remove them")
  tab.reload()
  expect tab.is_visible("0 of 8 settled") and tab.count(css(".lapsed, .advice")) == 0

  store_records(tab, manual_text, hourly_text())
  tab.reload()
  expect tab.is_visible("0 of 3 settled")
}

test "saved records that can't be read aren't replaced without a yes" {
  damaged = saved_records(manual_text, hourly_text())[..500].list()
  tab = open_tab("/")
  tab.store_file("originals/current", damaged)
  tab.reload()
  tab.click("Paste your own records")
  tab.paste("Hand-read record", manual_text)
  tab.paste("Automatic record", hourly_text())
  tab.click("Use these records")
  expect tab.is_visible("Load them")
  tab.press("escape")
  expect tab.stored_file("originals/current")?.body == damaged
}

test "records that another tab loads during a paste aren't replaced without a yes" {
  (slow, quick) = (open_tab("/"), open_tab("/"))
  for (tab, manual) in [(slow, "2024-07-01,9"), (quick, manual_text)] {
    tab.click("Paste your own records")
    tab.paste("Hand-read record", manual)
    tab.paste("Automatic record", hourly_text())
  }

  quick.click("Use these records")
  slow.click("Use these records")
  expect slow.is_visible("Load them")
  slow.press("escape")
  quick.click("Episodes")
  expect quick.is_visible("0 of 3 settled")
}

test "settling, undoing and a new boundary leave the saved records as they were" {
  tab = open_station()
  for step in ["Settle", "Settle", "Undo", "Redo", "Reopen", "Day boundary"] { tab.click(step) }

  tab.type("The gauge is read at", "18:00")
  tab.click("Forget")
  tab.click("Records")
  tab.click("Remove from this browser")
  tab.press("escape")
  expect tab.stored_file("originals/current")?.body == saved_records(manual_text, hourly_text())
}
