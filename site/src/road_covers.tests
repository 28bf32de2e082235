// A drill's blockage is hidden at random, so the tests of its filters need these to find and lift a
// cover that "Traffic" can rule out.
import test_tabs { BrowserTab }
import ./crew { listed, record }
import ./model { Job }
import ./screen
import ./survey { sites }

fn is_on_a_road(cover: Size) -> Bool { sites[cover].street.traffic != :off_road }

pub fn listed_on_roads(tab: BrowserTab) -> List<Size> {
  listed(tab).map(cover => model.named(cover)).filter(is_on_a_road)
}

// A cover on a road and on the suspect pipe. Every caller's water goes under one.
pub fn on_the_suspects(tab: BrowserTab) -> Size {
  suspects = Job { seen: screen.ticked(tab) }.suspects()
  model.covers.last_where(cover => is_on_a_road(cover) and suspects.any(it => it.pipe == cover))
    else panic("no such cover")
}

pub fn look_under(tab: BrowserTab, cover: Size) {
  record(tab, model.name(cover), "Look under {model.name(cover)}")
  tab.click("Close {model.name(cover)}")
}
