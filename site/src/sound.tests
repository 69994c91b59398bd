import test_tabs
import ./helpers { open_canyon }

test "muting is remembered, along with the layout" with test_tabs {
  tab = open_canyon()
  expect tab.attribute("Mute", "aria-pressed") == "false"
  tab.click("Mute")
  tab.type("Keyboard layout", "AZERTY")
  tab.reload()
  expect tab.attribute("Mute", "aria-pressed") == "true"
  expect tab.value("Keyboard layout") == "azerty"
}
