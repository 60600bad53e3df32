// The master glazier, who drives a route as a player would, by pointing at one place after another.
import ./bead { Bead, Steering }
import ./point { Point }
import ./routes { Route }

pub type Glazier { aims: List<Point>, reached: Int = 0 }

pub fn Glazier.new(route: Route) -> Glazier { Glazier { aims: route.flat_map(cut => cut) } }

pub fn Glazier.steer(edit self, bead: Bead) -> Steering {
  claim never panics

  if @aims.get(@reached) is some(aim) and bead.has_reached(aim) { @reached += 1 }
  if @aims.get(@reached) is some(aim) { :toward(aim) } else { :ahead }
}
