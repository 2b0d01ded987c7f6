import test_tabs { css, open_tab }

with test_tabs

test "a first visit shows the downtown pole" {
  tab = open_tab("/")
  expect tab.texts(css(".street .legend > *")) == [
    "No stopping", "4 PM – 6 PM", "Mon–Fri",
    "Street cleaning", "8 AM – 11 AM", "Alternate Tuesdays",
    "Loading zone", "trucks only, 30 minute limit", "6 AM – 9 AM", "Mon–Fri",
    "2 hour parking", "8 AM – 8 PM", "Mon–Sat",
  ]
  expect tab.texts(css(".street .exceptions"))
    == ["Except with CONTRACTOR permit", "Except with ZONE A or DISABLED permit"]
}
