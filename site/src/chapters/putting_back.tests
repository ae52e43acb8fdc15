// Which keys Figure 7's setups put back.
import test_tabs { open_tab }
import ../sound/listening { FakeSpeaker }
import ../sound/speaker { Speaker }
import ./lining_up { add, nahawand }
import ./reading { press, shown }

with test_tabs, Speaker = FakeSpeaker {}

const untouched = "This setup plays only untouched keys."

test "case 7: a first setup with no rows says only that its keys are untouched" {
  tab = open_tab("/")
  press(tab, "#plan", "On paper")
  add(tab, [nahawand])
  expect shown(tab, "#plan .setup") == "Setup 1, for piece 1 {untouched}"
}
