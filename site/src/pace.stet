// Whether the sea's clock is running and how fast, and the ways to wind it by hand.
import extra/undo
import ./bay
import ./gestures
import ./play
import ./rules/sea { are_same_but_for_choice }
import ./rules/timeline { ticks_in_a_tenth }

pub table Speed | label: Str | rate: F64 {
  normal        | "1×"       | 1.0
  fast          | "4×"       | 4.0
  slow          | "¼×"       | 0.25
}

pub var is_paused = false
pub var speed = Speed.normal

// The sea's seconds that pass in each real one.
pub live rate = if @is_paused { 0.0 } else { @speed.rate }

pub fn toggle_pause() { @is_paused = not @is_paused }

pub fn change_speed() { @speed = Speed.all[(Int(@speed) + 1) % Speed.all.size] }

pub fn forward() {
  claim bay.timeline.has_as_much_ice_as(old bay.timeline)
  claim never uses undo.History.record

  @is_paused = true
  bay.forward()
}

pub fn back() { wind_to(bay.timeline.ticks_ago + ticks_in_a_tenth) }

pub fn slide_to(tenths_ago: Int) {
  wind_to(tenths_ago * ticks_in_a_tenth)
  play.note_use()
}

fn wind_to(ticks_ago: Int) {
  // Looking changes neither the record, nor the steps to undo, nor a present that has nothing held.
  claim bay.timeline.has_as_much_ice_as(old bay.timeline)
  claim identical(bay.timeline.past, old bay.timeline.past)
  claim never uses undo.History.record
  claim if old bay.timeline.present.sea.has_nothing_held() {
    are_same_but_for_choice(bay.timeline.present.sea, old bay.timeline.present.sea)
  }

  @is_paused = true
  if ticks_ago > bay.timeline.ticks_ago and not bay.timeline.is_at_start() { gestures.cancel() }
  bay.wind_to(ticks_ago)
}
