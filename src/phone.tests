// The office's lists in a narrow window, where Chromium lays them out.
import test_tabs { BrowserTab, role }
import server/scenarios
import ./main { play }
import ./office { clerk, sample_town }

with scenarios, test_tabs

// This fails if something else is there.
fn press_middle(tab: BrowserTab, target: Str) {
  box = tab.bounding_box(target)
  tab.point_at(target, box.width / 2.0, box.height / 2.0)
  tab.pointer_down()
  tab.pointer_up()
}

test "on a phone, a precinct's pencil opens its form, and its other button deletes it" {
  play(() => {
    office = sample_town().office
    tab = clerk().open_tab("/office/{office.id}/precincts")
    tab.resize(each(390, 360), 800)
    press_middle(tab, "Edit precinct 101")
    expect tab.value(role(:field, "Number")) == "101"
    tab.click("Cancel")
    expect not tab.bounding_box("Edit precinct 101")
      .overlaps(tab.bounding_box("Delete precinct 101"))
    press_middle(tab, "Delete precinct 101")
    expect tab.is_visible("Delete precinct 101?")
  })
}
