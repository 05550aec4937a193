// The tests in end_to_end/ run the real main on this simulated machine.
import server/scenarios

pub fn on_machine(scene: fn()) { scenarios.run(main, autostart: false, () => scene()) }
