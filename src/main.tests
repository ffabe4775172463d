// These tests run the real main on a simulated machine.
import server/scenarios { CommandResult, run_command, write_file }

with scenarios

fn with_college(scene: fn()) {
  files: [(Str, [u8])] = [("catalog", "MATH1 math\nPHYS1 physics\nMATH2 math\n")]
  scenarios.run(main, autostart: false, files: files, scene)
}

fn refusal(message: Str) -> CommandResult {
  CommandResult { exit_code: 2, stderr: "outline-import: {message}\n" }
}

test "the catalog calls for a file from each department" {
  with_college(() => {
    expect run_command("catalog") == CommandResult { stdout: "math.outline\nphysics.outline\n" }
  })
}

test "a catalog that's missing or wrong is refused" {
  with_college(() => {
    expect run_command("nothing") == refusal("nothing: no such file or folder")
    write_file("catalog", "A a\nA b\n")
    expect run_command("catalog") == refusal("catalog: line 2: A is listed twice")
  })
}
