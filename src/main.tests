// These tests run the real main on a simulated machine.
import server/scenarios {
  CommandResult, check_concurrent, read_file, run_command, start_command, write_file,
}

const interview = "ANN: \{Um,\} [we + we] left in [1952 + 1953].\n"

fn with_tool(scene: fn()) {
  scenarios.run(main, autostart: false, files: [("ann.txt", interview)], scene)
}

test "the verbatim edition of a file, or of standard input" with scenarios {
  with_tool(() => {
    expected = CommandResult { stdout: "ANN: Um, we— we left in 1952— 1953.\n" }
    expect run_command("verbatim ann.txt") == expected
    expect run_command("verbatim", input: interview) == expected
  })
}

test "a tidied edition comes with what needs review" with scenarios {
  with_tool(() => {
    expect run_command("light", input: "in [1952 + 1953] [I + I] left")
      == CommandResult { stdout: "in 1952— 1953 I left\n" }
    expect run_command("fluent", input: "in [1952 + 1953] [I +") == CommandResult {
      stdout: "in 1953 I—\n",
      stderr: "review: 1:5: the fluent edition drops a number: in <<1952>> 1953 I\n"
        + "review: 1:18: this repair is never closed, so it removes nothing\n",
    }
  })
}

const interview_review = """
  Removals with a negative or a number (1)
    1:31: the fluent edition drops a number: Um, we we left in <<1952>> 1953.

  Lost answers (0)

  Unfinished repairs (0)

  Possible stumbles with no marks (0)

  """

test "the review covers both tidied editions" with scenarios {
  with_tool(() => {
    expect run_command("review ann.txt") == CommandResult { stdout: interview_review }
    expect run_command("review", input: "[no + no] the the [end").stdout == """
      Removals with a negative or a number (2)
        1:2: the light edition drops a negative: <<no>> no the the end
        1:2: the fluent edition drops a negative: <<no>> no the the end

      Lost answers (0)

      Unfinished repairs (1)
        1:19: this repair is never closed, so it removes nothing

      Possible stumbles with no marks (1)
        1:11: repetition: no no <<the the>> end

      """
  })
}

test "the review says why each unfinished repair is so" with scenarios {
  with_tool(() => {
    stdout = """
      Removals with a negative or a number (0)

      Lost answers (0)

      Unfinished repairs (2)
        1:9: this repair has no replacement, so it removes nothing
        1:29: this repair is never closed, so it removes nothing

      Possible stumbles with no marks (0)

      """
    expect run_command("review", input: "ANN: We [went + \{um\}] home. [They left +\n")
      == CommandResult { stdout }
  })
}

test "--spare lists more doublings" with scenarios {
  with_tool(() => {
    write_file("good", "Wagga Wagga\n")
    expect run_command("review", input: "Wagga Wagga").stdout.contains("no marks (1)")
    expect run_command("review --spare good", input: "Wagga Wagga").stdout.contains("no marks (0)")
    write_file("bad", "so so\nWagga\n")
    expect run_command("review ann.txt --spare bad") == CommandResult {
      exit_code: 2,
      stderr: "cleanread: bad:2: expected words that are said twice, such as had had\n",
    }
  })
}

test "--spare leaves the usual doublings spared, and other stumbles suggested" with scenarios {
  with_tool(() => {
    write_file("t.txt", "ANN: We had had a week in Wagga Wagga, er, with with Tom.\n")
    write_file("s.txt", "# Places\nWagga Wagga\n")
    stdout = """
      Removals with a negative or a number (0)

      Lost answers (0)

      Unfinished repairs (0)

      Possible stumbles with no marks (2)
        1:40: hesitation: a week in Wagga Wagga, <<er,>> with with Tom.
        1:44: repetition: week in Wagga Wagga, er, <<with with>> Tom.

      """
    expect run_command("review t.txt --spare s.txt") == CommandResult { stdout }
  })
}

test "write saves the three editions and the review" with scenarios {
  with_tool(() => {
    for _ in 0..2 {
      expect run_command("write ann.txt --out out") == CommandResult {}
    }

    expect read_file("out/ann.verbatim.txt") == "ANN: Um, we— we left in 1952— 1953.\n"
    expect read_file("out/ann.light.txt") == "ANN: We left in 1952— 1953.\n"
    expect read_file("out/ann.fluent.txt") == "ANN: We left in 1953.\n"
    expect read_file("out/ann.review.txt") == interview_review
  })
}

test "write saves what each command prints, and an edition can be read back" with scenarios {
  with_tool(() => {
    write_file(
      "t.txt",
      "ANN: [[I + I] was + I \{uh\} was] [th- + there], \{you know\}.\r\nBOB: Yes.\r\n",
    )
    expect run_command("write t.txt --out out") == CommandResult {}
    for command in ["verbatim", "light", "fluent", "review"] {
      expect read_file("out/t.{command}.txt") == run_command("{command} t.txt").stdout
    }

    expect run_command("verbatim out/t.light.txt")
      == CommandResult { stdout: "ANN: I was there, you know.\nBOB: Yes.\n" }
  })
}

test "write leaves the folder alone if a mark is bad, and never replaces an input" with scenarios {
  with_tool(() => {
    write_file("ann.light.txt", "so so")
    write_file("ann.md", "]")
    expect run_command("write ann.md --out .").exit_code == 1
    expect run_command("write ann.txt --out . --spare ann.light.txt") == CommandResult {
      exit_code: 2,
      stderr: "cleanread: ann.light.txt: an output would replace this file\n",
    }

    expect read_file("ann.light.txt") == "so so"
    expect read_file("ann.review.txt") is none
  })
}

test "two writes to the same names don't mix their files" with scenarios {
  with_tool(() => {
    write_file("ann.md", "[no + yes]")
    check_concurrent("write ann.txt --out out", "write ann.md --out out")
  })
}

test "a bad mark is reported with its place, and nothing is printed" with scenarios {
  with_tool(() => {
    expect run_command("verbatim", input: "A: Yes.\nB: um\}")
      == CommandResult { exit_code: 1, stderr: "cleanread: stdin:2:6: this \} closes no filler\n" }
  })
}

test "input that can't be read" with scenarios {
  with_tool(() => {
    expect run_command("verbatim x")
      == CommandResult { exit_code: 2, stderr: "cleanread: x: no such file or folder\n" }
    write_file("latin", [u8(0xe9)])
    expect run_command("verbatim latin")
      == CommandResult { exit_code: 2, stderr: "cleanread: latin: not UTF-8\n" }
  })
}

test "output that's lost is reported" with scenarios {
  with_tool(() => {
    process = start_command("verbatim ann.txt")
    process.close_output()
    expect process.wait_for_exit(1m) == 3
  })
}

const raid =
  "00:12:01 ANN: We left in [May\n00:12:04 BOB: Before the raid?\n00:12:06 ANN: + June].\n"

test "a repair spares an interruption whose label has a timestamp" with scenarios {
  with_tool(() => {
    expect run_command("fluent", input: raid) == CommandResult {
      stdout: "00:12:01 ANN: We left in—\n00:12:04 BOB: Before the raid?\n00:12:06 ANN: June.\n",
    }

    bracketed = "(00:12:01) ANN: We left in [May\n(00:12:04) BOB: Before the raid?\n"
      + "(00:12:06) ANN: + June].\n"
    expect run_command("verbatim", input: bracketed) == CommandResult {
      stdout: "(00:12:01) ANN: We left in May—\n(00:12:04) BOB: Before the raid?\n"
        + "(00:12:06) ANN: June.\n",
    }

    mixed = "ANN 0:12:01: [She wove\n00:12:04.5 Dr. Mary Ann Smith: At the same mill?\n"
      + "(12:06) Ann: + she spun] cotton.\n"
    expect run_command("fluent", input: mixed) == CommandResult {
      stdout: "00:12:04.5 Dr. Mary Ann Smith: At the same mill?\n(12:06) Ann: She spun cotton.\n",
    }
  })
}

test "an interruption whose label has a timestamp can't complete a repair" with scenarios {
  with_tool(() => {
    unfinished = "00:12:01 ANN: I [went to Leeds +\n00:12:04 BOB: Where?\n00:12:06 ANN: \{um\}].\n"
    expect run_command("fluent", input: unfinished) == CommandResult {
      stdout: "00:12:01 ANN: I went to Leeds—\n00:12:04 BOB: Where?\n",
      stderr: "review: 3:16: the fluent edition drops an answer: <<um.>>\n"
        + "review: 1:17: this repair has no replacement, so it removes nothing\n",
    }

    closed_by_bob = "00:12:01 ANN: [He said +\n00:12:04 BOB: she said] yes.\n"
    expect run_command("fluent", input: closed_by_bob) == CommandResult {
      exit_code: 1,
      stderr: "cleanread: stdin:2:23: this ] closes no repair of this speaker's\n",
    }
  })
}

test "a timestamp goes with its label, and isn't a removed number" with scenarios {
  with_tool(() => {
    input = "12:01 ANN: \{Um,\} I was born in Leeds.\n12:03 BOB: \{Mm.\}\n"
      + "12:05 ANN: [We + we] left in May.\n"
    expect run_command("light", input: input)
      == CommandResult { stdout: "12:01 ANN: I was born in Leeds.\n12:05 ANN: We left in May.\n" }

    write_file("t.txt", raid)
    expect run_command("review t.txt") == CommandResult {
      stdout: "Removals with a negative or a number (0)\n\nLost answers (0)\n\n"
        + "Unfinished repairs (0)\n\nPossible stumbles with no marks (0)\n",
    }
  })
}

test "a time with no name and colon after it is speech, and not a timestamp" with scenarios {
  with_tool(() => {
    input = "00:12:01 ANN: The siren went [at\n10:30 or so + at midnight].\n"
    expect run_command("fluent", input: input) == CommandResult {
      stdout: "00:12:01 ANN: The siren went\nat midnight.\n",
      stderr: "review: 1:31: the fluent edition drops a number: "
        + "The siren went <<at 10:30 or so>> at midnight.\n",
    }
  })
}

test "a turn whose label is missed inside a repair stops every command" with scenarios {
  with_tool(() => {
    write_file("t.txt", "ANN: We left in [May\nvan Dyke: Before the raid?\nANN: + June].\n")
    for command in ["verbatim", "light", "fluent", "review", "write --out out"] {
      expect run_command("{command} t.txt") == CommandResult {
        exit_code: 1,
        stderr: "cleanread: t.txt:2:9: this line is inside a repair, and may be someone else's "
          + "(write a label, or \\: for speech)\n",
      }
    }

    expect read_file("out/t.review.txt") is none

    timed =
      run_command("review", input: "ANN: We left in [May +\n0:04,500 BOB:When?\nANN: June].\n")
    expect timed.exit_code == 1 and timed.stdout == "" and timed.stderr.contains("stdin:2:13: ")
  })
}

const questions = """
  INT: Did you like her? Mrs. Harding, I mean.
  ANN: \{Mm-hm.\}
  INT: Did she hit you?
  ANN: [sighs] \{Uh-uh.\}
  INT: Were you hungry?
  ANN: \{Mm.\}
  INT: I see.
  ANN: \{Mm-hm.\}
  INT: And Tom?
  ANN: \{Um,\} he [nev— + always] ate.

  """

test "the review lists the lost answers of both tidied editions" with scenarios {
  with_tool(() => {
    stdout = """
      Removals with a negative or a number (2)
        4:15: the fluent edition drops a negative: [sighs] <<Uh-uh.>>
        10:16: the fluent edition drops a negative: Um, he <<nev—>> always ate.

      Lost answers (4)
        6:7: the light edition drops an answer: <<Mm.>>
        2:7: the fluent edition drops an answer: <<Mm-hm.>>
        4:15: the fluent edition drops an answer: [sighs] <<Uh-uh.>>
        6:7: the fluent edition drops an answer: <<Mm.>>

      Unfinished repairs (0)

      Possible stumbles with no marks (0)

      """
    expect run_command("review", input: questions) == CommandResult { stdout }
  })
}

test "an edition's own lost answers go to standard error" with scenarios {
  with_tool(() => {
    expect run_command("verbatim", input: questions).stderr == ""
    expect run_command("light", input: questions).stderr
      == "review: 6:7: the light edition drops an answer: <<Mm.>>\n"
  })
}

test "kept words stay in an edition" with scenarios {
  with_tool(() => {
    write_file(
      "d.txt",
      """
        # Second reading

        keep 4:16: the fluent edition drops a number: Um, in <<1952, sorry,>> 1953. We never hardly ate
        keep 2:7 <<mm-hm>>
        keep 4:65 <<jam>>
        keep 5:7 <<Right.>>
        keep 2:7 <<Mm-hm.>>

        """,
    )
    input = "INT: Did you like her?\nANN: \{Mm-hm.\}\nINT: When was that?\n"
      + "ANN: \{Um,\} in [1952, + \{sorry,\} 1953]. We [never + hardly] ate [jam + meat]. We went\n"
      + "INT: \{Right.\}\nANN: to Leeds.\n"
    expect run_command("fluent --decisions d.txt", input: input) == CommandResult {
      stdout: "INT: Did you like her?\nANN: Mm-hm.\nINT: When was that?\n"
        + "ANN: In 1952, sorry, 1953. We hardly ate jam— meat. We went\n"
        + "INT: Right.\nANN: to Leeds.\n",
      stderr: "review: 4:44: the fluent edition drops a negative: "
        + "in 1952, sorry, 1953. We <<never>> hardly ate jam meat. We\n",
    }
  })
}

test "refused decisions stop every command, and each is reported" with scenarios {
  with_tool(() => {
    write_file("t.txt", "ANN: We had [five + six] rooms.\n")
    write_file("d.txt", "keep 1:6 <<We>>\nkeep 1:13 <<five>>\nkeep 1:14 <<four>>\n")
    for command in ["verbatim", "light", "fluent", "review", "write --out out"] {
      expect run_command("{command} t.txt --decisions d.txt") == CommandResult {
        exit_code: 2,
        stderr: "cleanread: d.txt:2: no word of the transcript begins at this place\n"
          + "cleanread: d.txt:3: these aren't the transcript's next words from this place, "
          + "in one paragraph\n",
      }
    }

    expect read_file("out/t.review.txt") is none
    expect run_command("light t.txt --decisions x")
      == CommandResult { exit_code: 2, stderr: "cleanread: x: no such file or folder\n" }
  })
}

test "write applies the decisions, and never replaces their file" with scenarios {
  with_tool(() => {
    write_file("ann.review.txt", "keep 1:31 <<1952>>")
    expect run_command("write ann.txt --out . --decisions ann.review.txt") == CommandResult {
      exit_code: 2,
      stderr: "cleanread: ann.review.txt: an output would replace this file\n",
    }

    expect read_file("ann.review.txt") == "keep 1:31 <<1952>>"
    expect run_command("write ann.txt --out out --decisions ann.review.txt") == CommandResult {}
    expect read_file("out/ann.fluent.txt") == "ANN: We left in 1952— 1953.\n"
    expect (read_file("out/ann.review.txt") else "").contains("or a number (0)")
  })
}

test "dropped words go from the tidied editions, and are listed if they're risky" with scenarios {
  with_tool(() => {
    write_file(
      "t.txt",
      "ANN: The, the thing is, we um had two two rooms. We wen- went home. I [went + I] drove.\n",
    )
    write_file(
      "d.txt",
      "drop 1:6 <<The, the>>\ndrop 1:28 <<um>>\n"
        + "drop 1:35: repetition: thing is, we um had <<two two>> rooms. We wen- went home.\n"
        + "drop 1:53 <<wen->>\ndrop 1:69 <<I went I>>\n",
    )
    for (level, ending) in [("light", "I went— I drove."), ("fluent", "I drove.")] {
      expect run_command("{level} t.txt --decisions d.txt") == CommandResult {
        stdout: "ANN: The thing is, we had two rooms. We went home. {ending}\n",
        stderr: "review: 1:35: the {level} edition drops a number: "
          + "thing is, we um had <<two>> two rooms. We wen- went\n",
      }
    }

    expect run_command("verbatim t.txt --decisions d.txt") == run_command("verbatim t.txt")
  })
}

test "the review lists what's removed once the decisions are applied" with scenarios {
  with_tool(() => {
    write_file(
      "d.txt",
      "keep 2:7 <<Uh-huh>>\ndrop 3:13 <<two two>>\nkeep 4:13 <<cold cold>>\nkeep 5:10 <<never>>\n",
    )
    input = "INT: Was it small?\nANN: \{Uh-huh.\}\nANN: We had two two rooms.\n"
      + "ANN: It was cold cold.\nANN: We [never had five + had six].\nANN: I ate the the bread.\n"
    stdout = """
      Removals with a negative or a number (3)
        3:13: the light edition drops a number: We had <<two>> two rooms.
        3:13: the fluent edition drops a number: We had <<two>> two rooms.
        5:16: the fluent edition drops a number: We never <<had five>> had six.

      Lost answers (0)

      Unfinished repairs (0)

      Possible stumbles with no marks (1)
        6:12: repetition: I ate <<the the>> bread.

      """
    expect run_command("review --decisions d.txt", input: input) == CommandResult { stdout }
  })
}

test "a drop is refused if it's not suggested, not replaced, or also kept" with scenarios {
  with_tool(() => {
    write_file("d.txt", "drop 1:10 <<had had>>\ndrop 1:33 <<wen->>\n")
    input = "ANN: She had had enough, and we wen-.\n"
    expect run_command("fluent --decisions d.txt", input: input) == CommandResult {
      exit_code: 2,
      stderr: "cleanread: d.txt:1: no suggestion has just this place and these words\n"
        + "cleanread: d.txt:2: no whole word follows this cut-off word in its sentence\n",
    }

    write_file("t.txt", "ANN: I ate the the bread.\n")
    write_file("d.txt", "drop 1:12 <<the the>>\nkeep 1:16 <<the bread>>\n")
    expect run_command("write t.txt --out out --decisions d.txt") == CommandResult {
      exit_code: 2,
      stderr: "cleanread: d.txt:1: a word here is named by both a keep and a drop\n"
        + "cleanread: d.txt:2: a word here is named by both a keep and a drop\n",
    }

    expect read_file("out/t.review.txt") is none
  })
}

test "--spare makes no difference to what may be dropped" with scenarios {
  with_tool(() => {
    write_file("t.txt", "in Wagga Wagga")
    write_file("spare", "Wagga Wagga")
    write_file("d.txt", "drop 1:4 <<Wagga Wagga>>")
    expect run_command("write t.txt --out out --spare spare --decisions d.txt") == CommandResult {}
    expect read_file("out/t.light.txt") == "in Wagga\n"
  })
}

fn run_decided(command: Str, text: Str, decided: Str) -> CommandResult {
  write_file("t.txt", text)
  write_file("d.txt", decided)
  run_command("{command} t.txt --decisions d.txt")
}

test "a filler goes from the fluent edition, and only its hesitations from the light one"
    with scenarios {
  with_tool(() => {
    text = "ANN: It was, you know, cold. Like, we sort of managed, and I like the cold.\n"
    fillers = "filler 1:14 <<you know>>\nfiller 1:30 <<Like>>\nfiller 1:39 <<sort of>>\n"
    expect run_decided("fluent", text, fillers)
      == CommandResult { stdout: "ANN: It was cold. We managed, and I like the cold.\n" }
    expect run_decided("verbatim", text, fillers) == CommandResult { stdout: text }
    expect run_decided(
      "light",
      "ANN: It was um you know cold, \{I mean\}.\n",
      "filler 1:13 <<um you know>>\nfiller 1:32 <<I mean>>\n",
    ) == CommandResult { stdout: "ANN: It was you know cold, I mean.\n" }
  })
}

test "a turn that's only a filler goes, and a note in a filler stays" with scenarios {
  with_tool(() => {
    expect run_decided(
      "fluent",
      "ANN: We took the tram\nBOB: Right.\nANN: to the docks. Was it far, like?\n",
      "filler 2:6 <<Right>>\nfiller 3:32 <<like>>\n",
    ) == CommandResult { stdout: "ANN: We took the tram to the docks. Was it far?\n" }
    expect run_decided(
      "fluent",
      "ANN: It was you know [laughs] sort of cold.\n",
      "filler 1:13 <<you know [laughs] sort of>>\nfiller 1:17 <<know>>\n",
    ) == CommandResult { stdout: "ANN: It was [laughs] cold.\n" }
  })
}

test "what a filler removes is listed as any other removal is" with scenarios {
  with_tool(() => {
    text =
      "BOB: Was it hard?\nANN: Oh, I don't know.\nBOB: Go on.\nANN: It was like like the the end.\n"
    fillers = "filler 2:6 <<Oh, I don't know>>\nfiller 4:13 <<like like>>\n"
    stdout = """
      Removals with a negative or a number (1)
        2:6: the fluent edition drops a negative: <<Oh, I don't know.>>

      Lost answers (1)
        2:6: the fluent edition drops an answer: <<Oh, I don't know.>>

      Unfinished repairs (0)

      Possible stumbles with no marks (1)
        4:23: repetition: It was like like <<the the>> end.

      """
    expect run_decided("review", text, fillers) == CommandResult { stdout }
    expect run_decided("fluent", text, fillers).stderr
      == "review: 2:6: the fluent edition drops a negative: <<Oh, I don't know.>>\n"
        + "review: 2:6: the fluent edition drops an answer: <<Oh, I don't know.>>\n"
  })
}

test "a filler is refused if it meets a keep, or doesn't fit" with scenarios {
  with_tool(() => {
    text = "ANN: It was, you know, cold.\n"
    expect run_decided("fluent", text, "filler 1:14 <<you know>>\nkeep 1:18 <<know, cold>>\n")
      == CommandResult {
        exit_code: 2,
        stderr: "cleanread: d.txt:1: a word here is named by both a filler and a keep or a drop\n"
          + "cleanread: d.txt:2: a word here is named by both a filler and a keep or a drop\n",
      }

    expect run_decided("fluent", text, "# from the first draft\nfiller 1:14 <<you see>>\n")
      == CommandResult {
        exit_code: 2,
        stderr: "cleanread: d.txt:2: these aren't the transcript's next words from this place, "
          + "in one paragraph\n",
      }
  })
}

test "a dialect's negatives, old coins, the wars and \"thirdly\" are listed" with scenarios {
  with_tool(() => {
    rest = "\nLost answers (0)\n\nUnfinished repairs (0)\n\nPossible stumbles with no marks (0)\n"
    input = "ANN: [Naebody + Somebody] had a [tuppenny + large] loaf in [WWII + Korea].\n"
      + "BOB: Did you sign?\nANN: \{Unh-uh.\} My brother did.\n"
    listed = """
      Removals with a negative or a number (4)
        1:7: the fluent edition drops a negative: <<Naebody>> Somebody had a tuppenny large
        1:34: the fluent edition drops a number: Naebody Somebody had a <<tuppenny>> large loaf in WWII Korea.
        1:61: the fluent edition drops a number: a tuppenny large loaf in <<WWII>> Korea.
        3:7: the fluent edition drops a negative: <<Unh-uh.>> My brother did.

      """
    expect run_command("review", input: input) == CommandResult { stdout: listed + rest }

    more_input = "ANN: We had [naething + a bit].\nBOB: And [thirdly + lastly] the pay.\n"
      + "ANN: A [ha'penny + coin].\nBOB: A [thruppenny + small] bit.\n"
    more_listed = """
      Removals with a negative or a number (4)
        1:14: the fluent edition drops a negative: We had <<naething>> a bit.
        2:11: the fluent edition drops a number: And <<thirdly>> lastly the pay.
        3:9: the fluent edition drops a number: A <<ha'penny>> coin.
        4:9: the fluent edition drops a number: A <<thruppenny>> small bit.

      """
    expect run_command("review", input: more_input) == CommandResult { stdout: more_listed + rest }
  })
}
