// The game's rounds. Each town is played twice, with the same crowd.
import ./commission { Goal }
import ./routes { Route }
import ./town { Town }
import ./towns

pub data Round { town: Town, goal: Goal, route: Route }

pub const all: List<Round> = both(
  towns.little_pewter, routes.little_pewter_upset, routes.little_pewter_fair,
)
  + both(towns.conga_cross, routes.conga_cross_upset, routes.conga_cross_fair)
  + both(towns.bunbury, routes.bunbury_upset, routes.bunbury_fair)
  + both(towns.coldharbour, routes.coldharbour_upset, routes.coldharbour_fair)
  + both(towns.whirligig, routes.whirligig_upset, routes.whirligig_fair)
  + both(towns.great_tracery, routes.great_tracery_upset, routes.great_tracery_fair)

fn both(town: Town, upset: Route, fair: Route) -> List<Round> {
  [Round { town, goal: :upset, route: upset }, Round { town, goal: :fair, route: fair }]
}
