// These tests run the real main on a simulated machine.
import server/scenarios { CommandResult, run_command }

fn with_words(words: Str, scene: fn()) {
  scenarios.run(main, autostart: false, files: [("words", words)], scene)
}

test "a line that can't be read is reported by its number" with scenarios {
  with_words("\\lx ᎠᎹ\nwater\n", () => {
    expect run_command("check words") == CommandResult {
      exit_code: 2,
      stderr: "words:2: this line doesn't begin with a tag; keep each field on one line\n",
    }
  })
}

test "a missing file is reported" with scenarios {
  with_words("", () => {
    expect run_command("check x")
      == CommandResult { exit_code: 2, stderr: "wordkeeper: \"x\": no such file or folder\n" }
  })
}
