// A page test's taps never make a double click, so test/taps.py has the rest of this.
import test_tabs { css, open_blank_tab, wait }
import ./audio/speaker { Speaker }
import ./helpers/hearing { SilentSpeaker, heard }

with test_tabs, Speaker = SilentSpeaker {}

test "on a phone, each tap that's about 10 pixels from a span plucks it, and none further off" {
  set_time_limit(120s)
  tab = open_blank_tab()
  tab.add_touch_screen()
  tab.resize(390, 844)
  tab.visit("/#195x165_675x165_675x405_195x405-1c90_2c90_3c90_4c90")
  box = tab.bounding_box(css("#board"))
  scale = 600.0 / box.width
  for x in [117.0, 117.0, 95.0, 95.0, 150.0, 150.0] {
    tab.finger_down(css("#board"), (x - box.x) * scale, (373.0 - box.y) * scale)
    tab.finger_up()
    wait(100ms)
  }

  expect heard() == [135, 135, 135, 135]
}
