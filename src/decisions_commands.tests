// Runs each command with --decisions, on a simulated machine.
import server/scenarios { CommandResult, read_file, run_command, write_file }
import ./commands { review_of, with_tool }

fn run_decided(command: Str, text: Str, decided: Str) -> CommandResult {
  write_file("t.txt", text)
  write_file("d.txt", decided)
  run_command("{command} t.txt --decisions d.txt")
}

const mill: [u8] = embed "../examples/mill.txt"
const mill_decisions: [u8] = embed "../examples/mill-decisions.txt"

test "the example in README.md runs as shown" with scenarios {
  with_tool(() => {
    write_file("mill.txt", mill)
    write_file("d.txt", mill_decisions)
    expect run_command("write mill.txt --decisions d.txt --out editions") == CommandResult {}
    expect read_file("editions/mill.fluent.txt") == """
      INTERVIEWER: When did you start at the mill?
      ANN: I started in 1952, sorry, 1953. It was cold.
      We hardly had shoes. Mother had had the same job.
      INTERVIEWER: At the same mill?
      ANN: She spun cotton there for years.

      """
    expect read_file("editions/mill.review.txt") == review_of(risky: [
      "2:77: the fluent edition drops a negative: "
        + "1953. It was, uh, cold, <<you know. We we didn't>> we hardly had shoes. Mother",
    ])
  })
}

test "kept words stay in an edition" with scenarios {
  with_tool(() => {
    write_file(
      "d.txt",
      """
        # Second reading

        keep 4:16: the fluent edition drops a number: Um, in <<1952, sorry,>> 1953. We never hardly ate
        keep 2:7 <<mm-hm>>
        keep 4:65 <<jam>>
        keep 5:7 <<Right.>>
        keep 2:7 <<Mm-hm.>>

        """,
    )
    input = "INT: Did you like her?\nANN: \{Mm-hm.\}\nINT: When was that?\n"
      + "ANN: \{Um,\} in [1952, + \{sorry,\} 1953]. We [never + hardly] ate [jam + meat]. We went\n"
      + "INT: \{Right.\}\nANN: to Leeds.\n"
    expect run_command("fluent --decisions d.txt", input: input) == CommandResult {
      stdout: "INT: Did you like her?\nANN: Mm-hm.\nINT: When was that?\n"
        + "ANN: In 1952, sorry, 1953. We hardly ate jam— meat. We went\n"
        + "INT: Right.\nANN: to Leeds.\n",
      stderr: "review: 4:44: the fluent edition drops a negative: "
        + "in 1952, sorry, 1953. We <<never>> hardly ate jam meat. We\n",
    }
  })
}

test "dropped words go from the tidied editions, and are listed if they're risky" with scenarios {
  with_tool(() => {
    write_file(
      "t.txt",
      "ANN: The, the thing is, we um had two two rooms. We wen- went home. I [went + I] drove.\n",
    )
    write_file(
      "d.txt",
      "drop 1:6 <<The, the>>\ndrop 1:28 <<um>>\n"
        + "drop 1:35: repetition: thing is, we um had <<two two>> rooms. We wen- went home.\n"
        + "drop 1:53 <<wen->>\ndrop 1:69 <<I went I>>\n",
    )
    for (level, ending) in [("light", "I went— I drove."), ("fluent", "I drove.")] {
      expect run_command("{level} t.txt --decisions d.txt") == CommandResult {
        stdout: "ANN: The thing is, we had two rooms. We went home. {ending}\n",
        stderr: "review: 1:35: the {level} edition drops a number: "
          + "thing is, we um had <<two>> two rooms. We wen- went\n",
      }
    }

    expect run_command("verbatim t.txt --decisions d.txt") == run_command("verbatim t.txt")
  })
}

test "a filler goes from the fluent edition, and only its hesitations from the light one"
    with scenarios {
  with_tool(() => {
    text = "ANN: It was, you know, cold. Like, we sort of managed, and I like the cold.\n"
    fillers = "filler 1:14 <<you know>>\nfiller 1:30 <<Like>>\nfiller 1:39 <<sort of>>\n"
    expect run_decided("fluent", text, fillers)
      == CommandResult { stdout: "ANN: It was cold. We managed, and I like the cold.\n" }
    expect run_decided("verbatim", text, fillers) == CommandResult { stdout: text }
    expect run_decided(
      "light",
      "ANN: It was um you know cold, \{I mean\}.\n",
      "filler 1:13 <<um you know>>\nfiller 1:32 <<I mean>>\n",
    ) == CommandResult { stdout: "ANN: It was you know cold, I mean.\n" }
  })
}

test "a turn that's only a filler goes, and a note in a filler stays" with scenarios {
  with_tool(() => {
    expect run_decided(
      "fluent",
      "ANN: We took the tram\nBOB: Right.\nANN: to the docks. Was it far, like?\n",
      "filler 2:6 <<Right>>\nfiller 3:32 <<like>>\n",
    ) == CommandResult { stdout: "ANN: We took the tram to the docks. Was it far?\n" }
    expect run_decided(
      "fluent",
      "ANN: It was you know [laughs] sort of cold.\n",
      "filler 1:13 <<you know [laughs] sort of>>\nfiller 1:17 <<know>>\n",
    ) == CommandResult { stdout: "ANN: It was [laughs] cold.\n" }
  })
}

test "the review lists what's removed once the decisions are applied" with scenarios {
  with_tool(() => {
    write_file(
      "d.txt",
      "keep 2:7 <<Uh-huh>>\ndrop 3:13 <<two two>>\nkeep 4:13 <<cold cold>>\nkeep 5:10 <<never>>\n",
    )
    input = "INT: Was it small?\nANN: \{Uh-huh.\}\nANN: We had two two rooms.\n"
      + "ANN: It was cold cold.\nANN: We [never had five + had six].\nANN: I ate the the bread.\n"
    stdout = review_of(
      risky: [
        "3:13: the light edition drops a number: We had <<two>> two rooms.",
        "3:13: the fluent edition drops a number: We had <<two>> two rooms.",
        "5:16: the fluent edition drops a number: We never <<had five>> had six.",
      ],
      stumbles: ["6:12: repetition: I ate <<the the>> bread."],
    )
    expect run_command("review --decisions d.txt", input: input) == CommandResult { stdout }
  })
}

test "what a filler removes is listed as any other removal is" with scenarios {
  with_tool(() => {
    text =
      "BOB: Was it hard?\nANN: Oh, I don't know.\nBOB: Go on.\nANN: It was like like the the end.\n"
    fillers = "filler 2:6 <<Oh, I don't know>>\nfiller 4:13 <<like like>>\n"
    stdout = review_of(
      risky: ["2:6: the fluent edition drops a negative: <<Oh, I don't know.>>"],
      lost_answers: ["2:6: the fluent edition drops an answer: <<Oh, I don't know.>>"],
      stumbles: ["4:23: repetition: It was like like <<the the>> end."],
    )
    expect run_decided("review", text, fillers) == CommandResult { stdout }
    expect run_decided("fluent", text, fillers).stderr
      == "review: 2:6: the fluent edition drops a negative: <<Oh, I don't know.>>\n"
        + "review: 2:6: the fluent edition drops an answer: <<Oh, I don't know.>>\n"
  })
}

test "write applies the decisions, and never replaces their file" with scenarios {
  with_tool(() => {
    write_file("ann.review.txt", "keep 1:31 <<1952>>")
    expect run_command("write ann.txt --out . --decisions ann.review.txt") == CommandResult {
      exit_code: 2,
      stderr: "cleanread: ann.review.txt: an output would replace this file\n",
    }

    expect read_file("ann.review.txt") == "keep 1:31 <<1952>>"
    expect run_command("write ann.txt --out out --decisions ann.review.txt") == CommandResult {}
    expect read_file("out/ann.fluent.txt") == "ANN: We left in 1952— 1953.\n"
    expect (read_file("out/ann.review.txt") else "").contains("or a number (0)")
  })
}

test "--spare makes no difference to what may be dropped" with scenarios {
  with_tool(() => {
    write_file("t.txt", "in Wagga Wagga")
    write_file("spare", "Wagga Wagga")
    write_file("d.txt", "drop 1:4 <<Wagga Wagga>>")
    expect run_command("write t.txt --out out --spare spare --decisions d.txt") == CommandResult {}
    expect read_file("out/t.light.txt") == "in Wagga\n"
  })
}

test "refused decisions stop every command, and each is reported" with scenarios {
  with_tool(() => {
    write_file("t.txt", "ANN: We had [five + six] rooms.\n")
    write_file("d.txt", "keep 1:6 <<We>>\nkeep 1:13 <<five>>\nkeep 1:14 <<four>>\n")
    for command in ["verbatim", "light", "fluent", "review", "write --out out"] {
      expect run_command("{command} t.txt --decisions d.txt") == CommandResult {
        exit_code: 2,
        stderr: "cleanread: d.txt:2: no word of the transcript begins at this place\n"
          + "cleanread: d.txt:3: these aren't the transcript's next words from this place, "
          + "in one paragraph\n",
      }
    }

    expect read_file("out/t.review.txt") is none
    expect run_command("light t.txt --decisions x")
      == CommandResult { exit_code: 2, stderr: "cleanread: x: no such file or folder\n" }
  })
}

test "a drop is refused if it's not suggested, not replaced, or also kept" with scenarios {
  with_tool(() => {
    write_file("d.txt", "drop 1:10 <<had had>>\ndrop 1:33 <<wen->>\n")
    input = "ANN: She had had enough, and we wen-.\n"
    expect run_command("fluent --decisions d.txt", input: input) == CommandResult {
      exit_code: 2,
      stderr: "cleanread: d.txt:1: no suggestion has just this place and these words\n"
        + "cleanread: d.txt:2: no whole word follows this cut-off word in its sentence\n",
    }

    write_file("t.txt", "ANN: I ate the the bread.\n")
    write_file("d.txt", "drop 1:12 <<the the>>\nkeep 1:16 <<the bread>>\n")
    expect run_command("write t.txt --out out --decisions d.txt") == CommandResult {
      exit_code: 2,
      stderr: "cleanread: d.txt:1: a word here is named by both a keep and a drop\n"
        + "cleanread: d.txt:2: a word here is named by both a keep and a drop\n",
    }

    expect read_file("out/t.review.txt") is none
  })
}

test "a filler is refused if it meets a keep, or doesn't fit" with scenarios {
  with_tool(() => {
    text = "ANN: It was, you know, cold.\n"
    expect run_decided("fluent", text, "filler 1:14 <<you know>>\nkeep 1:18 <<know, cold>>\n")
      == CommandResult {
        exit_code: 2,
        stderr: "cleanread: d.txt:1: a word here is named by both a filler and a keep or a drop\n"
          + "cleanread: d.txt:2: a word here is named by both a filler and a keep or a drop\n",
      }

    expect run_decided("fluent", text, "# from the first draft\nfiller 1:14 <<you see>>\n")
      == CommandResult {
        exit_code: 2,
        stderr: "cleanread: d.txt:2: these aren't the transcript's next words from this place, "
          + "in one paragraph\n",
      }
  })
}
