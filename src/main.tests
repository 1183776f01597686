// Runs the real main on a simulated machine, for the tests in command/.
import server/scenarios

pub fn with_tool(scene: fn()) { scenarios.run(main, autostart: false, scene) }
