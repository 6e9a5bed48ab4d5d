// Notices a device that can't keep up, which then gets a coarser picture for the rest of the visit.

const slow_frame_seconds = 0.04

// Slow frames have to outnumber quick ones by this many, which is more than one zoom can cause.
const patience = 90

pub data Pace { strain: Int = 0 }

pub fn Pace.note_frame(edit self, seconds: F64) {
  if @strain >= patience { return }
  @strain = if seconds > slow_frame_seconds { @strain + 1 } else { max(0, @strain - 1) }
}

pub fn Pace.most_pixel_ratio(self) -> F64 {
  if @strain >= patience { 1.0 } else { 2.0 }
}

test "only a long run of slow frames coarsens the picture, and then it stays coarse" {
  var pace = Pace {}
  for frame in 0..1000 {
    pace.note_frame(if frame % 100 < 40 { 0.1 } else { 0.016 })
  }

  expect pace.most_pixel_ratio() == 2.0
  for _ in 0..90 { pace.note_frame(0.1) }
  for _ in 0..1000 { pace.note_frame(0.016) }
  expect pace.most_pixel_ratio() == 1.0
}
