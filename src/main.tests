// Runs each command on a simulated machine. decisions_commands.tests does so with --decisions.
import server/scenarios {
  CommandResult, check_concurrent, read_file, run_command, start_command, write_file,
}
import ./commands { interview, review_of, with_tool }

test "the verbatim edition of a file, or of standard input" with scenarios {
  with_tool(() => {
    expected = CommandResult { stdout: "ANN: Um, we— we left in 1952— 1953.\n" }
    expect run_command("verbatim ann.txt") == expected
    expect run_command("verbatim", input: interview) == expected
  })
}

test "a tidied edition comes with what needs review" with scenarios {
  with_tool(() => {
    expect run_command("light", input: "in [1952 + 1953] [I + I] left")
      == CommandResult { stdout: "in 1952— 1953 I left\n" }
    expect run_command("fluent", input: "in [1952 + 1953] [I +") == CommandResult {
      stdout: "in 1953 I—\n",
      stderr: "review: 1:5: the fluent edition drops a number: in <<1952>> 1953 I\n"
        + "review: 1:18: this repair is never closed, so it removes nothing\n",
    }
  })
}

const interview_review =
  review_of(risky: ["1:31: the fluent edition drops a number: Um, we we left in <<1952>> 1953."])

// The second review is spelled out, to show the layout that `review_of` gives the others.
test "the review covers both tidied editions" with scenarios {
  with_tool(() => {
    expect run_command("review ann.txt") == CommandResult { stdout: interview_review }
    expect run_command("review", input: "[no + no] the the [end").stdout == """
      Removals with a negative or a number (2)
        1:2: the light edition drops a negative: <<no>> no the the end
        1:2: the fluent edition drops a negative: <<no>> no the the end

      Lost answers (0)

      Unfinished repairs (1)
        1:19: this repair is never closed, so it removes nothing

      Possible stumbles with no marks (1)
        1:11: repetition: no no <<the the>> end

      """
  })
}

test "the review says why each unfinished repair is so" with scenarios {
  with_tool(() => {
    stdout = review_of(unfinished: [
      "1:9: this repair has no replacement, so it removes nothing",
      "1:29: this repair is never closed, so it removes nothing",
    ])
    expect run_command("review", input: "ANN: We [went + \{um\}] home. [They left +\n")
      == CommandResult { stdout }
  })
}

const questions = """
  INT: Did you like her? Mrs. Harding, I mean.
  ANN: \{Mm-hm.\}
  INT: Did she hit you?
  ANN: [sighs] \{Uh-uh.\}
  INT: Were you hungry?
  ANN: \{Mm.\}
  INT: I see.
  ANN: \{Mm-hm.\}
  INT: And Tom?
  ANN: \{Um,\} he [nev— + always] ate.

  """

test "the review lists the lost answers of both tidied editions" with scenarios {
  with_tool(() => {
    stdout = review_of(
      risky: [
        "4:15: the fluent edition drops a negative: [sighs] <<Uh-uh.>>",
        "10:16: the fluent edition drops a negative: Um, he <<nev—>> always ate.",
      ],
      lost_answers: [
        "6:7: the light edition drops an answer: <<Mm.>>",
        "2:7: the fluent edition drops an answer: <<Mm-hm.>>",
        "4:15: the fluent edition drops an answer: [sighs] <<Uh-uh.>>",
        "6:7: the fluent edition drops an answer: <<Mm.>>",
      ],
    )
    expect run_command("review", input: questions) == CommandResult { stdout }
  })
}

test "an edition's own lost answers go to standard error" with scenarios {
  with_tool(() => {
    expect run_command("verbatim", input: questions).stderr == ""
    expect run_command("light", input: questions).stderr
      == "review: 6:7: the light edition drops an answer: <<Mm.>>\n"
  })
}

test "--spare lists more doublings" with scenarios {
  with_tool(() => {
    write_file("good", "Wagga Wagga\n")
    expect run_command("review", input: "Wagga Wagga").stdout.contains("no marks (1)")
    expect run_command("review --spare good", input: "Wagga Wagga").stdout.contains("no marks (0)")
    write_file("bad", "so so\nWagga\n")
    expect run_command("review ann.txt --spare bad") == CommandResult {
      exit_code: 2,
      stderr: "cleanread: bad:2: expected words that are said twice, such as had had\n",
    }
  })
}

test "--spare leaves the usual doublings spared, and other stumbles suggested" with scenarios {
  with_tool(() => {
    write_file("t.txt", "ANN: We had had a week in Wagga Wagga, er, with with Tom.\n")
    write_file("s.txt", "# Places\nWagga Wagga\n")
    stdout = review_of(stumbles: [
      "1:40: hesitation: a week in Wagga Wagga, <<er,>> with with Tom.",
      "1:44: repetition: week in Wagga Wagga, er, <<with with>> Tom.",
    ])
    expect run_command("review t.txt --spare s.txt") == CommandResult { stdout }
  })
}

test "write saves the three editions and the review" with scenarios {
  with_tool(() => {
    for _ in 0..2 {
      expect run_command("write ann.txt --out out") == CommandResult {}
    }

    expect read_file("out/ann.verbatim.txt") == "ANN: Um, we— we left in 1952— 1953.\n"
    expect read_file("out/ann.light.txt") == "ANN: We left in 1952— 1953.\n"
    expect read_file("out/ann.fluent.txt") == "ANN: We left in 1953.\n"
    expect read_file("out/ann.review.txt") == interview_review
  })
}

test "write saves what each command prints, and an edition can be read back" with scenarios {
  with_tool(() => {
    write_file(
      "t.txt",
      "ANN: [[I + I] was + I \{uh\} was] [th- + there], \{you know\}.\r\nBOB: Yes.\r\n",
    )
    expect run_command("write t.txt --out out") == CommandResult {}
    for command in ["verbatim", "light", "fluent", "review"] {
      expect read_file("out/t.{command}.txt") == run_command("{command} t.txt").stdout
    }

    expect run_command("verbatim out/t.light.txt")
      == CommandResult { stdout: "ANN: I was there, you know.\nBOB: Yes.\n" }
  })
}

test "write leaves the folder alone if a mark is bad, and never replaces an input" with scenarios {
  with_tool(() => {
    write_file("ann.light.txt", "so so")
    write_file("ann.md", "]")
    expect run_command("write ann.md --out .").exit_code == 1
    expect run_command("write ann.txt --out . --spare ann.light.txt") == CommandResult {
      exit_code: 2,
      stderr: "cleanread: ann.light.txt: an output would replace this file\n",
    }

    expect read_file("ann.light.txt") == "so so"
    expect read_file("ann.review.txt") is none
  })
}

test "two writes to the same names don't mix their files" with scenarios {
  with_tool(() => {
    write_file("ann.md", "[no + yes]")
    check_concurrent("write ann.txt --out out", "write ann.md --out out")
  })
}

test "a bad mark is reported with its place, and nothing is printed" with scenarios {
  with_tool(() => {
    expect run_command("verbatim", input: "A: Yes.\nB: um\}")
      == CommandResult { exit_code: 1, stderr: "cleanread: stdin:2:6: this \} closes no filler\n" }
  })
}

test "input that can't be read" with scenarios {
  with_tool(() => {
    expect run_command("verbatim x")
      == CommandResult { exit_code: 2, stderr: "cleanread: x: no such file or folder\n" }
    write_file("latin", [u8(0xe9)])
    expect run_command("verbatim latin")
      == CommandResult { exit_code: 2, stderr: "cleanread: latin: not UTF-8\n" }
  })
}

test "output that's lost is reported" with scenarios {
  with_tool(() => {
    process = start_command("verbatim ann.txt")
    process.close_output()
    expect process.wait_for_exit(1m) == 3
  })
}
