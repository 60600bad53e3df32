// Why three drops are enough for a joint, and the earlier joints still hold.
part of joints

pub proof fn stays_joined(
  old_lines: [List<Point>],
  lines: [List<Point>],
  tip: Point,
  drops: [Point],
  old_lead: [Bool],
  lead: [Bool],
) {
  require old_lead.size == cell_count and lead.size == cell_count
  require are_joined(old_lines, old_lead)
  require every point: Point {
    if shows(lines, point) { shows(old_lines, point) or identical(point, tip) }
  }

  require every cell in 0..cell_count {
    if old_lead[cell] { lead[cell] }
  }

  require every drop in drops { lead[cell_at(drop)] }
  require every other: Point {
    if touches(lines, tip, other) { has_joint(drops, tip, other) }
  }

  claim are_joined(lines, lead)

  prove every other: Point {
    if shows(lines, tip) and shows(lines, other) and (overlap(tip, other) or overlap(other, tip)) {
      is_bridged(lead, cell_at(tip), cell_at(other))
    }
  } by {
    if overlap(other, tip) { is_mutual(other, tip) }
    bridges(lead, tip, other)
  }

  if shows(lines, tip) and tip.length() >= rim_contact {
    rim_is_near(tip)
    bridges(lead, tip, on_the_rim(tip))
  }
}

proof fn is_mutual(one: Point, other: Point) {
  require one.length() <= 101.3 and other.length() <= 101.3 and overlap(one, other)
  claim other.distance_to(one) <= lead_width

  prove one.x.abs() <= 101.4 and one.y.abs() <= 101.4
  prove other.x.abs() <= 101.4 and other.y.abs() <= 101.4
}

proof fn rim_is_near(tip: Point) {
  require rim_contact <= tip.length() <= 101.3
  claim tip.distance_to(on_the_rim(tip)) <= 3.6
  claim 99.99 <= on_the_rim(tip).length() <= 101.3
}

proof fn bridges(lead: [Bool], one: Point, other: Point) {
  require lead.size == cell_count
  require one.length() <= 101.3 and other.length() <= 101.3 and one.distance_to(other) <= 3.6
  require lead[cell_at(one.toward(other, 0.25))]
    and lead[cell_at(one.toward(other, 0.5))]
    and lead[cell_at(one.toward(other, 0.75))]
  claim is_bridged(lead, cell_at(one), cell_at(other))

  prove one.x.abs() <= 101.4 and one.y.abs() <= 101.4
  prove other.x.abs() <= 101.4 and other.y.abs() <= 101.4
  prove (other.x - one.x).abs() <= 3.7 and (other.y - one.y).abs() <= 3.7

  quarters_touch(one, other)
  prove is_two_steps(lead, cell_at(one), cell_at(one.toward(other, 0.5)))
  prove is_two_steps(lead, cell_at(other), cell_at(one.toward(other, 0.5)))
}

proof fn quarters_touch(one: Point, other: Point) {
  require one.x.abs() <= 101.4 and one.y.abs() <= 101.4
  require other.x.abs() <= 101.4 and other.y.abs() <= 101.4
  require (other.x - one.x).abs() <= 3.7 and (other.y - one.y).abs() <= 3.7

  spec first = one.toward(other, 0.25)
  spec middle = one.toward(other, 0.5)
  spec last = one.toward(other, 0.75)
  claim are_touching(cell_at(one), cell_at(first)) and are_touching(cell_at(first), cell_at(middle))
  claim are_touching(cell_at(other), cell_at(last)) and are_touching(cell_at(last), cell_at(middle))

  near_points_touch(one, first)
  near_points_touch(first, middle)
  near_points_touch(other, last)
  near_points_touch(last, middle)
}

pub proof fn keeps_its_joints(old_lines: [List<Point>], lines: [List<Point>]) {
  require every point: Point {
    if is_on(old_lines, point) { is_on(lines, point) }
  }

  claim every cell in 0..cell_count {
    if is_in_any_joint(old_lines, cell) { is_in_any_joint(lines, cell) }
  }
}
