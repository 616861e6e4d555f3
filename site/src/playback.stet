// The ride that's being shown. The game has already moved on, so cutting one short loses nothing.
import ./ride { Ride }
import ./scene { Scene }

const rewind_pace = -5.0

// It's none while everyone is at rest.
pub var scene: Scene? = none

pub live is_playing = play.running

pub fn prefers_reduced_motion() -> Bool { Window.matches_media("(prefers-reduced-motion: reduce)") }

pub fn forward(ride: Ride) { play(ride, 0.0, 1.0) }

pub fn backward(ride: Ride) { play(ride, ride.duration(), rewind_pace) }

pub fn stop() {
  play.stop()
  @scene = none
}

action play(ride: Ride, from: F64, pace: F64) {
  restart if running

  if not prefers_reduced_motion() {
    @scene = ride.scene_at(from)
    started = await Window.next_frame()
    var seconds = from
    while 0.0 <= seconds <= ride.duration() {
      @scene = ride.scene_at(seconds)
      seconds = from + pace * (await Window.next_frame() - started) / 1000.0
    }
  }

  @scene = none
}
