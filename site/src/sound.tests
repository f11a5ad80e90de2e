import test_tabs { open_tab }

with test_tabs

test "the sound stays off once it's been turned off" {
  tab = open_tab("/")
  expect tab.attribute("Sound", "aria-pressed") == "true"
  tab.click("Sound")
  tab.reload()
  expect tab.attribute("Sound", "aria-pressed") == "false"
}
