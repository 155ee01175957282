// --max-pixels: the most that one edit may change.
import server/scenarios { run_command }
import /src/main { with_tool }

test "--max-pixels limits the size of an edit" with scenarios {
  input = "######\n......#\n.......######"
  with_tool(() => {
    expect run_command("", input: input).stdout.contains("steps 6 1 6 -> 4 4 5")
    expect run_command("--max-pixels 2", input: input).stdout.ends_with("No edits to suggest.\n")
    expect run_command("--max-pixels 0", input: input).exit_code == 2
  })
}
