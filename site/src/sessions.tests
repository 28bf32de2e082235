// Works the page at random by its own controls, and compares it with the model after each step.
import random
import test_tabs { BrowserTab, css, wait }
import ./crew { new_job }
import ./model { Job, Seen, name, way_out }
import ./screen

with test_tabs

// Reports made at random would nearly always conflict, so most tell the truth about `blocked`.
type Session { tab: BrowserTab, dice: random.Rng, blocked: Size, job: Job = Job {} }

fn begin(seed: Int) -> Session {
  var session = Session { tab: new_job(), dice: random.new(seed), blocked: 1 }
  session.tab.set_frame_rate(2)
  session.take_a_call()
  session
}

fn Session.one_of(edit self, choices: [Size]) -> Size { choices[@dice.below(choices.size)] }

fn Session.truth(self, point: Size) -> Seen {
  Seen { point, is_backing_up: way_out(point).has(@blocked) }
}

fn Session.press(edit self, seen: Seen) {
  // Without a pause, a second press in the same place is a double click, which zooms the map.
  wait(1s)
  if model.properties.has(seen.point) {
    crew.tick(@tab, [name(seen.point)])
  } else {
    crew.record(
      @tab,
      name(seen.point),
      if seen.is_backing_up { "Backing up" } else { "Running freely" },
    )
    @tab.press("escape")
  }

  @job.press(seen)
}

fn Session.take_a_call(edit self) {
  @tab.click("New job")
  @job.seen = []
  caller = @one_of(model.properties)
  @blocked = @one_of(way_out(caller))
  @press(@truth(caller))
}

fn Session.change_the_kit(edit self) {
  match @dice.below(6) {
    0 => {
      choice = @dice.below(5)
      @tab.type("Deepest", ["Any", "Any", "Up to 4.0 m", "Up to 3.0 m", "Up to 1.5 m"][choice])
      @job.deepest_cm = [none, none, some(400), some(300), some(150)][choice]
    }
    1 => {
      @job.busiest = min(@dice.below(4), 2)
      @tab.type("Traffic", ["None", "Quiet or none", "Any"][@job.busiest])
    }
    2 => {
      @tab.click("Allow private land")
      @job.allows_private = not @job.allows_private
    }
    3 => {
      @job.hose = @dice.below(151)
      @tab.type("Slide the hose length", "{@job.hose}")
    }
    else => {
      @job.hose = if @dice.below(8) == 0 { @dice.below(1000) } else { @dice.below(60) }
      @tab.type("Hose length", "{@job.hose}")
    }
  }
}

fn Session.step(edit self) {
  match @dice.below(16) {
    0 => @take_a_call()
    1 => @tab.reload()
    2 => @press(Seen { point: @one_of(model.properties), is_backing_up: true })
    3 => @press(Seen { point: @one_of(model.covers), is_backing_up: @dice.below(2) == 0 })
    4..=5 => @press(@truth(@one_of(model.properties.filter(it => way_out(it).has(@blocked)))))
    6..=9 => @press(@truth(@one_of(model.covers)))
    else => @change_the_kit()
  }
}

// A session takes seconds in Chromium, so there are just a few. To search further, add seeds.
test "the page agrees with a plain model after every step" {
  set_time_limit(120s)
  var session = begin(each(0..8))
  for _ in 0..20 {
    session.step()
    screen.expect_to_show(session.tab, session.job)
  }
}
