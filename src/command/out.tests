// --out: saving the cleaned copy, and never over the image.
import server/scenarios { CommandResult, check_all_or_nothing, read_file, run_command, write_file }
import /src/main { with_tool, wobble }
import /src/sketches { doodle }

test "--out saves a cleaned copy, which needs nothing more" with scenarios {
  with_tool(() => {
    expect run_command("in -o clean") == run_command("in")
    expect read_file("clean") == wobble.replace("..###.......\n.....#", "..##........\n....##")
    expect run_command("clean").stdout.ends_with("No edits to suggest.\n")
  })
}

test "the image itself is never overwritten" with scenarios {
  message = "line-doctor: --out is the image itself, so choose another name\n"
  with_tool(() => {
    expect run_command("in -o {each("in", "./in")}")
      == CommandResult { exit_code: 2, stderr: message }
    expect read_file("in") == wobble
  })
}

test "the image isn't overwritten when --out spells its name another way" with scenarios {
  bump = "#####.#####\n.....#.....\n"
  with_tool(() => {
    write_file("bump.txt", bump)
    outcome = run_command("bump.txt -o ./bump.txt")
    expect outcome.exit_code == 2 and outcome.stdout == "" and outcome.stderr.contains("--out")
    expect read_file("bump.txt") == bump
  })
}

test "the image isn't overwritten when it's piped in" with scenarios {
  message = "line-doctor: --out is the image itself, so choose another name\n"
  with_tool(() => {
    expect run_command("-o in", input: wobble) == CommandResult { exit_code: 2, stderr: message }
    expect read_file("in") == wobble
  })
}

test "a piped image is never lost, and any other file can take its copy" (
  seed: u16,
  has_title: Bool,
) with scenarios {
  input = doodle(Int(seed), 12, 2)
  saved = if has_title { "A title\n{input}" } else { input }
  with_tool(() => {
    write_file("image", saved)
    write_file("other", doodle(Int(seed), 13, 2))
    expect run_command("-o other", input: input).exit_code == 0
    expect run_command("-o other", input: input).exit_code == 0
    expect run_command("-o new", input: input).exit_code == 0
    expect read_file("other") == read_file("new")

    is_harmless = read_file("new") == saved
    expect run_command("-o image", input: input).exit_code == if is_harmless { 0 } else { 2 }
    expect read_file("image") == saved
  })
}

test "a copy that can't be saved is an error, and a bad picture saves none" with scenarios {
  with_tool(() => {
    expect run_command("in -o missing/clean").exit_code == 3
    expect run_command("-o clean", input: "#?").exit_code == 1
    expect read_file("clean") is none
  })
}

test "whatever fails, the copy is the old one or the whole new one" with scenarios {
  with_tool(() => {
    write_file("clean", "##")
    check_all_or_nothing("in -o clean")
  })
}
