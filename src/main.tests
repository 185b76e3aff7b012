// What the tests of whole commands share. They run the real main on a simulated machine, and are in
// the file for their command or their subject.
import server/scenarios { CommandResult }

// Runs the scene in a folder that has table.csv.
pub fn with_tool(scene: fn()) {
  table = "x,z,y\n1,0,1\n2,1,1\n-1,0,0\n-2,3,1\n"
  scenarios.run(main, autostart: false, files: [("table.csv", table)], scene)
}

pub fn failure(message: Str) -> CommandResult {
  CommandResult { exit_code: 1, stderr: "stale: {message}\n" }
}

pub const sweep_header = "step,workers,bound,accepted,rejected,staleness,unused_rows,seconds,loss,target_pass,target_seconds,test_loss\n"

pub const seven_rows = "a,b,y\n1,0.5,1\n-1,2,0\n2,-1,1\n0.5,1,0\n-2,-0.5,0\n-0.5,-1,1\n1.5,1,0\n"

pub const one_step_run = "train table.csv --workers 1 --step 2 --passes 1"
pub const half_x_model = `{"label":"y","weights":{"x":0.5},"bias":0}`

// As many workers as `seven_rows` can have.
pub type Workers = Int where 1 <= it <= 7
