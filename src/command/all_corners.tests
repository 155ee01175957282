// --all-corners: treating square corners as doubled too.
import server/scenarios { run_command }
import /src/main { with_tool }

test "the corner of a box is erased only with --all-corners" with scenarios {
  input = "###\n..#\n..#"
  with_tool(() => {
    expect run_command("", input: input).stdout.ends_with("No edits to suggest.\n")
    printed = run_command("--all-corners", input: input).stdout
    expect printed.contains("\nDoubled corner at (2,0)\n  erase (2,0)\n")
    expect printed.ends_with("1 edit suggested, 0 rejected. 0 pixels to move, 1 to erase.\n")
  })
}
