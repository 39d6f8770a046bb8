import test_tabs { css, open_tab }

with test_tabs

test "the practice tray opens partly graded, with its references between the columns" {
  tab = open_tab("/")
  expect tab.texts(css(".grade h2")) == ["Clear 3", "Hazy 2", "Cloudy 2", "Milky 2", "Opaque 1"]
  expect tab.texts(css(".reference .label")) == ["BA-12", "BA-27", "BA-08", "BA-31"]
  expect tab.texts(css("[data-grade='0'] .label")) == ["BA-03", "BA-36", "BA-17"]
  expect tab.texts(css("[data-grade='3'] .label")) == ["BA-19", "BA-33"]
  expect tab.count(css(".ungraded .label")) == 8
}
