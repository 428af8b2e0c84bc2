// These tests run the real main on a simulated machine.
import server/scenarios {
  CommandResult, check_concurrent, read_file, run_command, start_command, write_file,
}

const interview = "ANN: \{Um,\} [we + we] left in [1952 + 1953].\n"

fn with_tool(scene: fn()) {
  scenarios.run(main, autostart: false, files: [("ann.txt", interview)], scene)
}

test "the verbatim edition of a file, or of standard input" with scenarios {
  with_tool(() => {
    expected = CommandResult { stdout: "ANN: Um, we— we left in 1952— 1953.\n" }
    expect run_command("verbatim ann.txt") == expected
    expect run_command("verbatim", input: interview) == expected
  })
}

test "a tidied edition comes with what needs review" with scenarios {
  with_tool(() => {
    expect run_command("light", input: "in [1952 + 1953] [I + I] left")
      == CommandResult { stdout: "in 1952— 1953 I left\n" }
    expect run_command("fluent", input: "in [1952 + 1953] [I +") == CommandResult {
      stdout: "in 1953 I—\n",
      stderr: "review: 1:5: the fluent edition drops a number: in <<1952>> 1953 I\n"
        + "review: 1:18: this repair is never closed, so it removes nothing\n",
    }
  })
}

const interview_review = """
  Removals with a negative or a number (1)
    1:31: the fluent edition drops a number: Um, we we left in <<1952>> 1953.

  Unfinished repairs (0)

  Possible stumbles with no marks (0)

  """

test "the review covers both tidied editions" with scenarios {
  with_tool(() => {
    expect run_command("review ann.txt") == CommandResult { stdout: interview_review }
    expect run_command("review", input: "[no + no] the the [end").stdout == """
      Removals with a negative or a number (2)
        1:2: the light edition drops a negative: <<no>> no the the end
        1:2: the fluent edition drops a negative: <<no>> no the the end

      Unfinished repairs (1)
        1:19: this repair is never closed, so it removes nothing

      Possible stumbles with no marks (1)
        1:11: repetition: no no <<the the>> end

      """
  })
}

test "--spare lists more doublings" with scenarios {
  with_tool(() => {
    write_file("good", "Wagga Wagga\n")
    expect run_command("review", input: "Wagga Wagga").stdout.contains("no marks (1)")
    expect run_command("review --spare good", input: "Wagga Wagga").stdout.contains("no marks (0)")
    write_file("bad", "so so\nWagga\n")
    expect run_command("review ann.txt --spare bad") == CommandResult {
      exit_code: 2,
      stderr: "cleanread: bad:2: expected words that are said twice, such as had had\n",
    }
  })
}

test "write saves the three editions and the review" with scenarios {
  with_tool(() => {
    for _ in 0..2 {
      expect run_command("write ann.txt --out out") == CommandResult {}
    }

    expect read_file("out/ann.verbatim.txt") == "ANN: Um, we— we left in 1952— 1953.\n"
    expect read_file("out/ann.light.txt") == "ANN: We left in 1952— 1953.\n"
    expect read_file("out/ann.fluent.txt") == "ANN: We left in 1953.\n"
    expect read_file("out/ann.review.txt") == interview_review
  })
}

test "write leaves the folder alone if a mark is bad, and never replaces an input" with scenarios {
  with_tool(() => {
    write_file("ann.light.txt", "so so")
    write_file("ann.md", "]")
    expect run_command("write ann.md --out .").exit_code == 1
    expect run_command("write ann.txt --out . --spare ann.light.txt") == CommandResult {
      exit_code: 2,
      stderr: "cleanread: ann.light.txt: an output would replace this file\n",
    }

    expect read_file("ann.light.txt") == "so so"
    expect read_file("ann.review.txt") is none
  })
}

test "two writes to the same names don't mix their files" with scenarios {
  with_tool(() => {
    write_file("ann.md", "[no + yes]")
    check_concurrent("write ann.txt --out out", "write ann.md --out out")
  })
}

test "a bad mark is reported with its place, and nothing is printed" with scenarios {
  with_tool(() => {
    expect run_command("verbatim", input: "A: Yes.\nB: um\}")
      == CommandResult { exit_code: 1, stderr: "cleanread: stdin:2:6: this \} closes no filler\n" }
  })
}

test "input that can't be read" with scenarios {
  with_tool(() => {
    expect run_command("verbatim x")
      == CommandResult { exit_code: 2, stderr: "cleanread: x: no such file or folder\n" }
    write_file("latin", [u8(0xe9)])
    expect run_command("verbatim latin")
      == CommandResult { exit_code: 2, stderr: "cleanread: latin: not UTF-8\n" }
  })
}

test "output that's lost is reported" with scenarios {
  with_tool(() => {
    process = start_command("verbatim ann.txt")
    process.close_output()
    expect process.wait_for_exit(1m) == 3
  })
}
