// These tests run the real main on a simulated machine.
import server/scenarios { CommandResult, run_command }
import ./helpers { demo_file, demo_with }

with scenarios

test "a mistake in the plant file is reported" {
  broken = demo_with(`"duct": "west"`, `"duct": "north"`)
  scenarios.run(main, autostart: false, files: [("good", demo_file), ("broken", broken)], () => {
    expect run_command("good") == CommandResult {}
    expect run_command("broken") == CommandResult {
      exit_code: 2,
      stderr: "dust-keeper: broken: there's no duct named north\n",
    }

    expect run_command("missing") == CommandResult {
      exit_code: 2,
      stderr: "dust-keeper: \"missing\": no such file or folder\n",
    }
  })
}
