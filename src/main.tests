// The two ways in which the tests in runs/ start a run. They're here to reach main's private names.
import server/scenarios
import ./trees

// Plays `scene` on a simulated machine, where `run_command` runs the real main.
pub fn with_tool(scene: fn()) { scenarios.run(main, autostart: false, scene) }

// Does a real run's work on the test's own disk, so that the test can change what that disk answers
// and read its calls. It calls `after_scan` between the scan and the joining.
pub fn join_folders(folders: [Text], scope: Scope = Scope {}, after_scan: fn() = do_nothing) {
  tops = trees.open_to_edit(folders)
  tree = scan.scan(tops, scope)
  after_scan()
  join_tree(tops, tree, is_dry_run: false)
}

pub fn do_nothing() {}
