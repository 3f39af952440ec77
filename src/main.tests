// These tests run the real main on a simulated machine.
import server/scenarios { CommandResult, run_command }

fn with_tool(scene: fn()) { scenarios.run(main, autostart: false, scene) }

test "input that can't be read or has a mistake exits with 2" with scenarios {
  with_tool(() => {
    expect run_command("x")
      == CommandResult { exit_code: 2, stderr: "cardmap: \"x\": no such file or folder\n" }
    expect run_command("", input: "card 1 sector 1 block 1 byte\nfield x 1 bit read lab")
      == CommandResult {
        exit_code: 2,
        stderr: "cardmap: line 2: no station named lab is declared above\n",
      }
  })
}
