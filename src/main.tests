// The tests of whole commands are in scenes/, with a file for each subject. They share the steps in
// scenes/steps.tests, and the fleets in scenes/fleets.tests.
import server/scenarios

// Runs a scene on a machine that has the tool, and no files.
pub fn with_tool(scene: fn()) { scenarios.run(main, autostart: false, scene) }
