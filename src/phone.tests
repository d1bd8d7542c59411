// The office's lists in a narrow window, where Chromium lays them out.
import test_tabs { BrowserTab, css, open_blank_tab, role }
import server/scenarios
import ./main { play }
import ./office { clerk, invited, sample_office, send_invitation, sign_in_by_form }

with scenarios, test_tabs

// Buttons may be larger on a touch screen, so this tries both kinds.
fn tab_of(name: Str) -> BrowserTab {
  tab = open_blank_tab()
  if each(false, true) { tab.add_touch_screen() }
  tab.visit("/office")
  sign_in_by_form(tab, name, "a-password")
  tab
}

// This fails if something else is there.
fn press_middle(tab: BrowserTab, target: Str) {
  box = tab.bounding_box(target)
  tab.point_at(target, box.width / 2.0, box.height / 2.0)
  tab.pointer_down()
  tab.pointer_up()
}

test "on a phone, a precinct's pencil opens its form, and its other button deletes it" {
  play(() => {
    office = sample_office()
    _ = clerk()
    tab = tab_of("cleo")
    tab.visit("/office/{office.id}/precincts")
    tab.resize(each(390, 360), 800)
    press_middle(tab, "Edit precinct 101")
    expect tab.value(role(:field, "Number")) == "101"
    tab.click("Cancel")
    expect not tab.bounding_box("Edit precinct 101")
      .overlaps(tab.bounding_box("Delete precinct 101"))
    press_middle(tab, "Delete precinct 101")
    expect tab.is_visible("Delete precinct 101?")
  })
}

fn expect_buttons_apart(tab: BrowserTab) {
  for width in [360, 375, 390, 430, 540, 640, 641, 768, 1024, 1280] {
    tab.resize(width, 800)
    boxes = tab.bounding_boxes(css("main :is(li, tbody tr, .entry) :is(button, a, input)"))
    for at, box in boxes {
      expect 0.0 <= box.x and box.x + box.width <= F64(width)
      expect not boxes[..at].any(other => other.overlaps(box))
    }
  }
}

test "in each of the office's lists, the buttons are apart and in the window, at any width" {
  set_time_limit(5m)
  play(() => {
    // Each list gets a row with the longest name, and rows with each set of buttons.
    office = sample_office()
    long = "W".repeat(120)
    _ = (office.add_precinct(long[..20]), office.add_district(long, []))
    contest = office.add_contest(long, "ward_2", names: [long, "Hal"])
    _ = (office.add_measure(long[..20], "ward_2"), office.add_measure("Levy", "ward_2"))
    office.print(["101"])
    office.withdraw(contest, "Hal")
    office.withdraw("executive", "Marisol Vega")
    office.withdraw_measure("Levy")
    _ = (
      invited("cleo", :clerk),
      send_invitation(office.chief, "w".repeat(60), :chief, long[..100]),
    )

    tab = tab_of("admin")
    for path in [
      "/office",
      "/people",
      "/office/{office.id}",
      "/office/{office.id}/districts",
      "/office/{office.id}/contests",
      "/office/{office.id}/contests/{contest}",
      "/office/{office.id}/contests/executive",
      "/office/{office.id}/measures",
      "/office/{office.id}/precincts",
    ] {
      tab.visit(path)
      expect_buttons_apart(tab)
    }
  })
}
