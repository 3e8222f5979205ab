import test_tabs
import ./playing { start_race }

expect (hertz(0), hertz(5), hertz(10)) == (220.0, 440.0, 880.0)
expect hertz(3).is_near(329.63, 0.01)

test "sound that's switched off stays off" with test_tabs {
  tab = start_race()
  expect tab.attribute("Sound", "aria-pressed") == "true"
  tab.click("Sound")
  tab.reload()
  tab.click("Start climbing")
  expect tab.attribute("Sound", "aria-pressed") == "false"
}
