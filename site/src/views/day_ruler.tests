import test_tabs { css }
import ../pages { open_cities }

with test_tabs

test "the ruler marks each run, and cuts the day at the new clock's midnight" {
  tab = open_cities([(:tokyo, "30 6,12 * * * restock")])
  expect tab.attribute(css(".ruler path"), "d") == "M390 0v1M750 0v1"
  expect tab.texts(css(".ruler .scale:last-child span"))
    == ["15:00", "19:00", "23:00", "03:00", "07:00", "11:00", "15:00"]
  expect tab.texts(css(".days span")) == ["the day before", "the same day"]
  share = tab.bounding_box(css(".crossed")).width / tab.bounding_box(css(".days")).width
  expect (share - 9.0 / 24.0).abs() < 0.005

  tab.type("New clock", "UTC+14:00 · Kiritimati")
  expect tab.texts(css(".days span")) == ["the same day", "the day after"]
  tab.type("New clock", "UTC+09:00 · Tokyo, Seoul")
  expect tab.texts(css(".days span")) == ["the same day"]
}

test "the two farthest clocks are up to two days apart" {
  set_time_limit(120s)
  tab = open_cities([(:tokyo, "0 1 * * * restock")])
  tab.type("Clock of Tokyo", "UTC+14:00 · Kiritimati")
  tab.type("New clock", "UTC-12:00 · Baker Island")
  expect tab.texts(css(".days span")) == ["two days before", "the day before"]

  tab.type("Clock of Tokyo", "UTC-12:00 · Baker Island")
  tab.type("New clock", "UTC+14:00 · Kiritimati")
  expect tab.texts(css(".days span")) == ["the day after", "two days after"]
}
