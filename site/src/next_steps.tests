import test_tabs { BrowserTab, css }
import ./helpers {
  challenge_link, finish, is_on_screen, open_canyon, open_link, open_phone, rival_gauge, whole_dive,
}

type RefusingCopier {}

RefusingCopier is Copier {
  fn write(self, _text: Str) -> Copier.write { :refused }
}

with test_tabs, Copier = RefusingCopier {}

fn has_notice(tab: BrowserTab) -> Bool {
  tab.has_text(css("body"), "This browser wouldn't copy it.")
}

test "a challenge link that can't be copied is shown in a notice that can be closed" {
  set_time_limit(180s)
  (width, height, is_touched) = each((390, 664, true), (1280, 800, false))
  tab = if is_touched { open_phone("/?canyon=7", width, height) } else { open_canyon() }
  finish(tab, whole_dive)
  tab.click("Copy challenge link")
  expect has_notice(tab) and is_on_screen(tab.bounding_box("Dismiss"), width, height)
  if is_touched { tab.tap("Dismiss") } else { tab.click("Dismiss") }
  expect not has_notice(tab)
  tab.click("Copy challenge link")
  expect has_notice(tab)
  tab.click("Dive again")
  expect not has_notice(tab)
}
