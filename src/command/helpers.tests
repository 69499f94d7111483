// What the tests in this folder share. They run the real main on a simulated machine.
import server/scenarios { CommandResult, run_command, write_file }

pub const small = "--grids 1 --rows 3 --columns 3 --racks 3 --nodes-per-rack 3 --fragment-size 10"
pub const sound_network = "--loss 0 --duplicate 0 --late 0"

pub const safe_grid = "r0n0 r1n0 r1n1\nr1n0 r1n1 r2n0\nr2n0 r2n1 r0n1\n"
pub const exposed_grid = "r0n0 r0n1 r1n0\nr0n1 r0n2 r2n0\nr1n0 r2n0 r1n1\n"
pub const diagonal_grid = "r0n0 r1n0 r2n0\nr1n1 r2n1 r0n0\nr2n2 r0n0 r1n2\n"

// Runs a drill from this layout, with fragments of 100 bytes and a sound network.
pub fn run_layout(
  text: Str,
  arguments: Str,
  racks: Int = 3,
  nodes_per_rack: Int = 3,
) -> CommandResult {
  write_file("layout.txt", text)
  nodes = "--racks {racks} --nodes-per-rack {nodes_per_rack}"
  run_command("--layout layout.txt {nodes} --fragment-size 100 {sound_network} {arguments}")
}

pub fn refusal(message: Str) -> CommandResult {
  CommandResult { exit_code: 2, stderr: "parity-rebuild: {message} (see --help)\n" }
}

// Returns how many grids are rack-safe at the end of a drill that restores everything.
pub fn safe_after(arguments: Str) -> Int? {
  result = run_command("--fragment-size 1 {arguments}")
  expect result.exit_code == 0
  row = try result.stdout.lines().first_where(line => line.starts_with("Rack-safe grids"))
  (try row.words().get(4)).to_int()
}
