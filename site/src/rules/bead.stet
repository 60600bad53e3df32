// The bead of molten lead. It can be steered, but has no brake.
import math { pi, tau }
import ./grid { window_radius }
import ./point { Point, dot, polar }

part proofs/bead

pub const ticks_per_second = 60

// These are in units a tick. The speed on glass is under one cell, so the line has no gaps.
pub const glass_speed = 0.6
pub const frame_speed = 1.3

// A bead lands up to a step past the rim. This leaves a little room for rounding.
const furthest_landing = 100.61

// The cosine and sine of the angle that a tick on the frame covers.
const frame_turn: Point = polar(frame_speed / window_radius, 1.0)

// These are in radians a tick. A key turns gently, so that a tap is a small correction.
const pointer_turn = 0.15
const key_turn = 0.045

// This is more than the radius of the tightest turn, so the bead can't circle an aim for ever.
const reach = 4.5

// On the frame, the bead paces this many radians past an aim before it turns back.
const overshoot = 0.04

// On the frame, :right runs clockwise and :left the other way, and :inward sets off for the centre.
pub type Steering = ahead | left | right | inward | toward(Point)

// `spin` is 1 for clockwise, and -1 for the other way.
pub type Course = on_frame(spin: F64) | on_glass(heading: F64)

pub type Bead { pub readonly at: Point, pub readonly course: Course }
  // It never leaves the window, whose rim is drawn from 98 to 102 units out.
  claim match @course {
    :on_frame(spin) => 99.99 <= @at.length() <= 101.3 and (spin == 1.0 or spin == -1.0)
    :on_glass(_) => @at.length() <= 100.61
  }

pub fn Bead.new() -> Bead {
  Bead { at: Point(0, -window_radius), course: :on_frame(1.0) }
}

// A point on or near the frame means "go round to here", and any other means "cut across to here".
pub fn is_frame_aim(aim: Point) -> Bool { aim.length() > window_radius - 5.0 }

pub fn Bead.is_on_frame(self) -> Bool { @course is :on_frame(_) }

pub fn Bead.has_reached(self, aim: Point) -> Bool {
  if not is_frame_aim(aim) { return @at.distance_to(aim) < reach }
  @is_on_frame() and turn_between(@at.angle(), aim.angle()).abs() < overshoot / 2.0
}

// Moves on by one tick.
pub fn Bead.roll(edit self, steering: Steering) {
  // It never stops or jumps, and where it lays lead it moves by less than a cell.
  claim 0.59 <= (old @at).distance_to(@at) <= 2.0
  claim (old @at).distance_to(@at) <= 0.61 or (old @is_on_frame() and @is_on_frame())

  match (@course, steering) {
    (:on_glass(heading), _) => @cross_glass(heading + @turn(heading, steering))
    // However its angles come out, it can't creep outward by leaving and landing again.
    (:on_frame(spin), _) if @at.length() > furthest_landing => @run_round(spin)
    (_, :inward) => @cross_glass(@at.angle() + pi)
    (_, :toward(aim)) if not is_frame_aim(aim) => @cross_glass((aim - @at).angle())
    (:on_frame(spin), _) => @run_round(@next_spin(spin, steering))
  }
}

fn Bead.turn(self, heading: F64, steering: Steering) -> F64 {
  match steering {
    :left => -key_turn
    :right => key_turn
    :toward(aim) => {
      // An aim just inside the rim stands for the frame, or the bead would circle it and never
      // land.
      goal = if is_frame_aim(aim) { aim * max(window_radius / aim.length(), 1.0) } else { aim }
      turn_between(heading, (goal - @at).angle()).clamp(-pointer_turn, pointer_turn)
    }
    :ahead | :inward => 0.0
  }
}

fn Bead.next_spin(self, spin: F64, steering: Steering) -> F64 {
  match steering {
    :left => -1.0
    :right => 1.0
    :toward(aim) => {
      gap = turn_between(@at.angle(), aim.angle())
      if gap.abs() > overshoot { gap.sign() } else { spin }
    }
    :ahead | :inward => spin
  }
}

fn Bead.cross_glass(edit self, heading: F64) {
  proved require @at.length() <= 100.61
  claim 0.59 <= (old @at).distance_to(@at) <= 0.61

  was_out = @at.length()

  // With `direction`, the step has the right length even if the heading isn't a number.
  @at = step_across(@at, polar(heading, 1.0).direction())
  @course = :on_glass(heading)
  if @at.length() >= max(window_radius, was_out) {
    // It joins the frame in whichever direction is the smaller turn.
    @course = :on_frame(if turn_between(@at.angle(), heading) < 0.0 { -1.0 } else { 1.0 })
  }
}

fn Bead.run_round(edit self, spin: F64) {
  proved require @is_on_frame() and (spin == 1.0 or spin == -1.0)
  claim 1.0 <= (old @at).distance_to(@at) <= 2.0

  @at = step_round(@at, spin)
  @course = :on_frame(spin)
}

fn step_across(from: Point, way: Point) -> Point {
  proved require from.length() <= 100.61 and 0.999999 <= way.length() <= 1.000001
  claim 0.59 <= from.distance_to(result) <= 0.61 and result.length() <= 101.3

  proof steps_a_little(from, way)
  from + way * glass_speed
}

// Turns a point about the centre, and puts it back on the rim if it has landed a little outside.
fn step_round(from: Point, spin: F64) -> Point {
  proved require 99.99 <= from.length() <= 101.3 and (spin == 1.0 or spin == -1.0)
  claim 1.0 <= from.distance_to(result) <= 2.0
  claim 99.99 <= result.length() <= 100.01

  turn = frame_turn * (window_radius / from.length())
  proof turns_a_little(from, turn.x, spin * turn.y)
  from * turn.x + Point(-from.y, from.x) * (spin * turn.y)
}

// The shorter turn from one angle to another, where clockwise is positive.
fn turn_between(from: F64, to: F64) -> F64 { (to - from + pi).floor_mod(tau) - pi }
