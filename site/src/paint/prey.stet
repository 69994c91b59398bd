// The food: small golden animals, in three shapes.
import browser
import math { tau }
import ../food { Prey }
import ../keyboard { Side }
import ../vector { Vector }
import ./brush { Pen, gold }

pub fn paint(pen: Pen, prey: Prey, at: Vector, time: F64) {
  brush.glow(pen, at, 70.0, gold, 0.45 + 0.1 * (time * 2.0).sin())
  pen.save()
  pen.translate(at.x + 4.0 * (time * 0.9).cos(), at.y + 4.0 * (time * 1.3).sin())
  pen.rotate(0.25 * (time * 0.7).sin())
  match prey {
    :krill | :amphipod | :isopod | :copepod => paint_crustacean(pen, time)
    :bristle_worm | :arrow_worm => paint_worm(pen, time)
    :sea_butterfly | :sea_angel => paint_winged_snail(pen, time)
  }

  pen.restore()
}

// The ring that a flap has to end in. It closes up when the previewed word would do that.
pub fn paint_reach(pen: Pen, prey: Prey, at: Vector, is_on_target: Bool) {
  brush.circle(pen, at, F64(prey.reach))
  brush.fill(pen, gold.css(if is_on_target { 0.2 } else { 0.04 }))
  if not is_on_target { pen.set_line_dash([4.0, 9.0]) }
  brush.stroke(pen, gold.css(), if is_on_target { 4.0 } else { 1.8 })
  pen.set_line_dash(List<F64>())
}

// An arrow whose tip is where the food will be if the next word misses it.
pub fn paint_drift(pen: Pen, from: Vector, to: Vector) {
  along = (to - from).direction() * 7.0
  brush.polyline(pen, [from.toward(to, 0.55), to])
  brush.stroke(pen, gold.css(0.55), 2.0)
  brush.polyline(pen, [to - along + along.turned(), to, to - along - along.turned()])
  brush.stroke(pen, gold.css(0.55), 2.0)
}

// The sparks from a catch that was made `age` seconds ago. They last for one.
pub fn paint_sparks(pen: Pen, at: Vector, age: F64) {
  if age >= 1.0 { return }
  spread = 1.0 - (1.0 - age).powi(3)
  brush.glow(pen, at, 60.0 + 140.0 * spread, gold, 0.7 * (1.0 - age))
  for spark in 0..28 {
    angle = tau * F64(spark) / 28.0
    distance = spread * (50.0 + 110.0 * brush.scatter(spark, 9))
    brush.dot(pen, at + Vector(angle.cos(), angle.sin()) * distance, 3.0, gold.css(1.0 - age))
  }
}

fn paint_crustacean(pen: Pen, time: F64) {
  for segment in 0..7 {
    angle = -2.5 + F64(segment) * 0.42
    outward = Vector(angle.cos(), angle.sin())
    at = Vector(0.0, 8.0) + outward * 16.0
    kick = Vector(2.5 * (time * 8.0 + F64(segment)).sin(), 0.0)
    brush.polyline(pen, [at, at - outward * 12.0 + kick])
    brush.stroke(pen, gold.css(0.8), 1.2)
    brush.dot(pen, at, 7.5 - F64(segment) * 0.75, gold.css())
  }

  for droop in [-14.0, 2.0] {
    brush.curve(pen, Vector(-16.0, -2.0), Vector(-30.0, -6.0), Vector(-34.0, droop))
    brush.stroke(pen, gold.css(0.8), 1.2)
  }

  brush.dot(pen, Vector(-15.0, -3.0), 1.8, "#3a2410")
}

fn paint_worm(pen: Pen, time: F64) {
  for segment in -5..=5 {
    at = Vector(F64(segment) * 4.6, 6.0 * (time * 3.5 + F64(segment) * 0.7).sin())
    brush.polyline(pen, [at - Vector(0.0, 8.0), at + Vector(0.0, 8.0)])
    brush.stroke(pen, gold.css(0.6), 1.0)
    brush.dot(pen, at, 4.0 - F64(segment) * 0.25, gold.css())
  }
}

fn paint_winged_snail(pen: Pen, time: F64) {
  for side in Side.all {
    out = brush.outward(side)
    lift = 0.3 + 0.45 * (time * 5.0).sin()
    pen.begin_path()
    pen.ellipse(out * 13.0, -4.0 - 10.0 * lift, 13, 6, -out * lift, 0, tau)
    brush.fill(pen, gold.css(0.7))
  }

  pen.begin_path()
  pen.ellipse(0, 5, 6, 16, 0, 0, tau)
  brush.fill(pen, gold.css())
  brush.dot(pen, Vector(0.0, -12.0), 5.0, gold.css())
  brush.dot(pen, Vector(0.0, 1.0), 3.2, "#f0803c")
}
