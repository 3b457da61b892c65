// The first screen, which shows the whole dike.
import ../../src/planning
import ./layout { Shell }

view DikeScreen() at "/" in Shell {
  live plan = await Server.planning.current()

  <h1>{@plan.dike}</h1>
}
