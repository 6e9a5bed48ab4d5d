// Paints the tunnels, with the layers running on across their back walls.
import browser
import math { pi }
import ./hollows { Hollow }
import ./stage { Stage }
import ./strata { Stratum }
import ./tools { add_circle, add_line, fill_with, jitter, rgb, stroke_with, xy }

pub fn paint_caves(stage: Stage, hollows: [Hollow], visible: [Stratum]) {
  if stage.presence() == 0.0 or hollows.is_empty() { return }
  pen = stage.pen
  pen.save()
  pen.global_alpha = stage.presence()
  if stage.camera.scale > 7.0 {
    paint_rim(stage, hollows)
    outline(stage, hollows, 0.0)
    pen.clip()
    paint_back_wall(stage, hollows, visible)
    paint_icicles(stage, hollows)
    paint_stream(stage, hollows)
    paint_ropes(stage, hollows)
  } else {
    outline(stage, hollows, 0.0)
    fill_with(pen, "#0f3f7c")
  }

  pen.restore()
}

fn outline(stage: Stage, hollows: [Hollow], growth: F64, drop: F64 = 0.0) {
  stage.pen.begin_path()
  for hollow in hollows {
    add_circle(stage.pen, hollow.at + xy(0.0, drop), hollow.radius + growth)
  }
}

// Light is caught in the ice at a tunnel's edge.
fn paint_rim(stage: Stage, hollows: [Hollow]) {
  for (growth, alpha) in [(0.62, 0.08), (0.38, 0.12), (0.2, 0.2), (0.07, 0.75)] {
    outline(stage, hollows, growth)
    fill_with(stage.pen, rgb(205.0, 248.0, 255.0).css(alpha: alpha))
  }
}

// The wall is in shadow under the roof, and brighter where it curves away toward the middle.
fn paint_back_wall(stage: Stage, hollows: [Hollow], visible: [Stratum]) {
  outline(stage, hollows, 0.1)
  fill_with(stage.pen, "#072659")
  for step in 1..=5 {
    outline(stage, hollows, -0.21 * F64(step), drop: 0.07 * F64(step))
    fill_with(stage.pen, "rgb(24 132 206 / 0.2)")
  }

  strata.paint_years(stage, visible, 0.42 * stage.closeness())
  strata.paint_ash(stage, visible)
  paint_scallops(stage, hollows)
}

// Running water leaves the wall dimpled, and each dimple has a bright lower lip.
fn paint_scallops(stage: Stage, hollows: [Hollow]) {
  pen = stage.pen
  pen.begin_path()
  for hollow in hollows {
    for n in 0..3 {
      spread = xy(jitter(hollow.station, n, 1) - 0.5, jitter(hollow.station, n, 2) - 0.5)
      middle = hollow.at + spread * (1.7 * hollow.radius)
      size = 0.25 + 0.4 * jitter(hollow.station, n, 3)
      tilt = 0.5 * hollow.step().x * hollow.step().y * size
      (left, right) = (middle - xy(size, tilt), middle + xy(size, tilt))
      pen.move_to(left.x, left.y)
      pen.quadratic_curve_to(middle.x, middle.y + 0.75 * size, right.x, right.y)
      pen.quadratic_curve_to(middle.x, middle.y + 0.5 * size, left.x, left.y)
    }
  }

  fill_with(pen, "rgb(170 236 255 / 0.17)")
}

fn paint_icicles(stage: Stage, hollows: [Hollow]) {
  stage.pen.begin_path()
  for hollow in hollows {
    if not hollow.has_ceiling or jitter(hollow.station, 4) > 0.6 { continue }
    for n in 0..4 {
      root = hollow.at + xy(jitter(hollow.station, n, 5) - 0.5, -hollow.radius - 0.35)
      length = 0.55 + 1.1 * jitter(hollow.station, n, 6).powi(3)
      width = 0.04 + 0.06 * length
      add_line(stage.pen, [root - xy(width, 0.0), root + xy(width, 0.0), root + xy(0.0, length)])
    }
  }

  fill_with(stage.pen, "rgb(208 246 255 / 0.8)")
}

fn paint_stream(stage: Stage, hollows: [Hollow]) {
  pen = stage.pen
  pen.begin_path()
  for hollow in hollows {
    if hollow.has_floor() { add_line(pen, [hollow.back.at, hollow.footing.at]) }
  }

  stroke_with(pen, "rgb(90 214 250 / 0.4)", 0.56)
  stroke_with(pen, "rgb(150 238 255 / 0.4)", 0.26)
}

// Ripples run along the floors, and drops fall wherever there's none.
pub fn paint_running_water(stage: Stage, hollows: [Hollow]) {
  if stage.presence() < 1.0 or stage.closeness() < 1.0 { return }
  pen = stage.pen
  pen.begin_path()
  for hollow in hollows {
    part = (stage.seconds * 1.3 + jitter(hollow.station, 7)).floor_mod(1.0)
    length = 0.3 * (pi * part).sin()
    if hollow.has_floor() {
      downhill = hollow.step() * hollow.step().y.sign()
      ripple = hollow.footing.at - xy(0.0, 0.22) + downhill * (part - 0.5)
      add_line(pen, [ripple, ripple + downhill * length])
    } else if hollow.at.y > stage.section.level(hollow.at.x, 0) + 1.5 {
      drop = hollow.at + xy(2.0 * jitter(hollow.station, 8) - 1.0, 2.6 * part * part - 1.2)
      add_line(pen, [drop, drop + xy(0.0, length)])
    }
  }

  stroke_with(pen, "rgb(235 253 255 / 0.7)", 0.035)
}

// A rope runs at the height of the hands, and is pegged to the wall where the floor gives out.
fn paint_ropes(stage: Stage, hollows: [Hollow]) {
  hands = xy(0.0, -1.5)
  stage.pen.begin_path()
  for hollow in hollows {
    if hollow.has_floor() { continue }
    add_line(stage.pen, [hollow.back.at + hands, hollow.footing.at + hands])
    for end in [hollow.back, hollow.footing] {
      if not end.is_on_rope { add_circle(stage.pen, end.at + hands, 0.06) }
    }
  }

  stroke_with(stage.pen, "#f0a85a", 0.045)
}
