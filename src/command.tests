// What the tests that run the real main on a simulated machine have in common.
import server/scenarios { CommandResult, run_command }
import ./main

pub fn with_tool(scene: fn()) { scenarios.run(main.main, autostart: false, scene) }

pub fn run_keeping(map: Str, input: Str, options: Str = "") -> CommandResult {
  scenarios.write_file("issued.map", map)
  run_command("{options} --keep issued.map", input: input)
}

const cocoa_file: [u8] = embed "../examples/cocoa.card"
pub const cocoa = cocoa_file.utf8_lossy()

pub fn cocoa_map() -> Text { run_command("", input: cocoa).stdout }

// What was printed for the cocoa example before maps had a card line.
pub fn old_cocoa_map() -> Text {
  cocoa_map().replace("  card 8 sectors 3 blocks 16 bytes  14 fields\n", "")
}

pub const no_layout_exists = "No layout exists for this design."
pub const may_still_exist = "A layout may still exist. A higher --effort searches longer."

// Returns how the command ends if it has just this one line of fields to name.
pub fn failure_with(entry: Str, verdict: Str) -> CommandResult {
  count = entry.cut(':').0.words().count()
  heading = "cardmap: no layout was found. Couldn't place {count.with_noun("field")}:"
  CommandResult { exit_code: 1, stderr: "{heading}\n  {entry}\n{verdict}\n" }
}

pub const denial_warning = "cardmap: warning: another field in the sector denies"
