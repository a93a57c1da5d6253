// These tests run the real main on a simulated machine.
import server/scenarios { CommandResult, run_command }

test "a trace is read" with scenarios {
  scenarios.run(main, autostart: false, files: [("in", "ms,breath,turn,nod\n70,0,0,0\n")], () => {
    expect run_command("in") == CommandResult { stdout: "The trace lasts 70 ms.\n" }
  })
}
