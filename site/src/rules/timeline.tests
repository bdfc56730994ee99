import ./polygon { Segment, point }
import ./scenes { Scene }

fn step_ticks(edit timeline: Timeline, ticks: Int) {
  for _ in 0..ticks { timeline.step() }
}

// What the clock's controls can do. The numbers are ticks.
type Wind = play(u8) | back | forward | slide(u8)

test "left alone, the sea does what one with no record does, however it's wound" (
  scene: Scene,
  winds: List<Wind>,
) {
  set_time_limit(120s)
  var timeline = Timeline(scene.sea(12.0)), plain: List<Sea> = [scene.sea(12.0)], at = 0
  for wind in winds[..min(winds.size, 12)] {
    now = plain.size - 1
    match wind {
      :play(ticks) => {
        step_ticks(edit timeline, ticks)
        at += ticks
      }
      :back => {
        timeline.wind_to(timeline.ticks_ago + 6)
        at = max(at - 6, 0)
      }
      :forward => {
        timeline.forward()
        at = if at == now {
          at + 6
        } else if at == 0 and now % 6 > 0 {
          now % 6
        } else {
          min(at + 6, now)
        }
      }
      :slide(ticks) => {
        timeline.wind_to(ticks)
        at = max(now - ticks, 0)
      }
    }

    while plain.size <= at {
      var next = plain[plain.size - 1]
      next.step()
      plain.push(next)
    }

    expect timeline.shown().sea == plain[at] and timeline.present.sea == plain.last()
    expect timeline.is_in_the_past() == (at < plain.size - 1)
      and timeline.is_at_start() == (at == 0)
  }
}

test "the record holds the last minute, and no more" {
  var timeline = Timeline(Scene.postcard.sea(12.0))
  step_ticks(edit timeline, 100)
  a_minute_ago = timeline.present
  step_ticks(edit timeline, 3600)
  timeline.wind_to(5000)
  expect timeline.shown() == a_minute_ago and timeline.past.size == 3600
  expect timeline.tenths_ago() == 600 and timeline.tenths_recorded() == 600
}

test "a record that's under a tenth long can still be wound back, and isn't the present" {
  var timeline = Timeline(Scene.postcard.sea(12.0))
  step_ticks(edit timeline, 2)
  present = timeline.present
  timeline.wind_to(6)
  expect timeline.tenths_ago() == 1 and timeline.shown().sea == Scene.postcard.sea(12.0)
  timeline.forward()
  expect timeline.tenths_ago() == 0 and timeline.shown() == present
}

// Blocks of 22,008 kg on the left, 7,336 kg in the middle and 29,344 kg on the right. The last is
// split in half after a second, and that was a second ago.
fn three_blocks() -> Timeline {
  var sea = Sea(12.0)
  for (left, width) in [(-10.0, 6.0), (-2.0, 2.0), (2.0, 8.0)] {
    sea.add_ice(polygon.rectangle(left, -0.2, width, 2.0))
  }

  var timeline = Timeline(sea)
  step_ticks(edit timeline, 60)
  var split = timeline.sea_to_act_on()
  _ = split.split(2)
  timeline.carry_on(split)
  step_ticks(edit timeline, 60)
  timeline
}

fn chosen_weight(timeline: Timeline) -> Int? { timeline.chosen()?.weight }

test "the past is about the present's chosen piece if it existed then, and else the heaviest" {
  var timeline = three_blocks()
  timeline.wind_to(90)
  expect chosen_weight(timeline) == 22008 and timeline.sea_to_act_on().chosen()?.weight == 22008
  timeline.wind_to(0)
  timeline.choose(point(4.0, 1.0))
  expect chosen_weight(timeline) == 14672
  timeline.wind_to(90)
  expect chosen_weight(timeline) == 29344
}

test "a piece that's chosen in the past is the present's on coming back, if it's still there" {
  (x, then, now) = each((-1.0, 7336, 7336), (4.0, 29344, 22008), (11.0, 22008, 22008))
  var timeline = three_blocks()
  present = timeline.present
  timeline.wind_to(90)
  timeline.choose(point(x, 1.0))
  expect chosen_weight(timeline) == then and timeline.present == present
  step_ticks(edit timeline, 90)
  expect chosen_weight(timeline) == now and timeline.present.sea.chosen()?.weight == now
}

test "acting in the past keeps the earlier moments, unless the ice changes" {
  var timeline = three_blocks()
  earlier = timeline.past[..30].list()
  timeline.wind_to(90)
  var sea = timeline.sea_to_act_on()
  is_melted = each(false, true)
  if is_melted { sea.melt(1) } else { sea.dunk(1) }
  timeline.carry_on(sea)
  expect timeline.shown().sea == sea and not timeline.is_in_the_past()
  expect timeline.past == if is_melted { [] } else { earlier }
}

test "an act in the past starts with nothing held, in the window as it is now" {
  var sea = Scene.raft.sea(12.0)
  holds_ice = each(true, false)
  if holds_ice { sea.grab(point(0.0, 2.0)) } else { sea.dangle_walrus(:calf, point(0.0, -3.0)) }
  var timeline = Timeline(sea)
  step_ticks(edit timeline, 10)
  expect timeline.sea_to_act_on() == timeline.present.sea
  timeline.resize(7.0)
  timeline.wind_to(5)
  acted_on = timeline.sea_to_act_on()
  expect acted_on.grip() is none and acted_on.walruses.all(one => one.doing is not :held)
  expect acted_on.half_width == 7.0
  shown = timeline.shown().sea
  expect if holds_ice { shown.grip() is not none } else { shown.walruses[6].doing is :held }
}
