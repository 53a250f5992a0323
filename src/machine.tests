// Runs the real main on a simulated machine.
import server/scenarios
import ./main
import ./sample_json { tuesday }

// The machine starts with the example in a file named "in".
pub fn with_machine(scene: fn()) {
  scenarios.run(main.main, autostart: false, files: [("in", tuesday)], scene)
}
