// Checks that abandoned words never read as finished, nor a corrected number as a range.
import unicode
import ./helpers { fluent, light, printed, verbatim_of }
import ./removal { Level }

test "the verbatim edition shows each break with a dash" {
  expect verbatim_of(`[[I + I] was + {um,} we were] late.`) == "I— I was— um, we were late."
  expect verbatim_of(`in [1952+1953]`) == "in 1952— 1953"
  expect verbatim_of(`[I [coughs] + I]`) == "I— [coughs] I"
  expect verbatim_of("A: in [May\nB: Mm\nA: + June]") == "A: in May—\nB: Mm\nA: June"
  expect verbatim_of(`I [was +`) == "I was—"
}

test "a break that's already shown needs no dash" {
  expect verbatim_of(`[I, + I] [wen- + went] [home— + out]`) == "I, I wen- went home— out"
}

test "the light edition shows the breaks that it keeps" {
  expect light(`[[I + I] was {um} + we were] late`) == "I was— we were late"
}

test "a sentence that's interrupted in a repair ends with a dash" {
  expect fluent("A: We left in [May\nB: When?\nA: + June].") == "A: We left in—\nB: When?\nA: June."
  expect fluent("A: Yes. [We +\nB: When?\nA: We] left.") == "A: Yes.\nB: When?\nA: We left."
}

test "a break is shown whatever punctuation is near it" {
  expect fluent(`"Yes, [it was + {um}]." He left.`) == `"Yes, it was—" He left.`
  expect fluent(`I saw [the, {um,} + a-] one`) == "I saw the— a- one"
  expect fluent(`Ask [Mr. + Mrs. Jones`) == "Ask Mr.— Mrs. Jones"
}

test "the stop of a filler after a + doesn't finish the abandoned words" {
  expect light(`[He hit me— + {um.} He shouted at me].`) == "He hit me— He shouted at me."
  expect light(`[She left, + {um.} {Er,} Mary stayed].`) == "She left— Mary stayed."
  expect printed(`[He hit me— + {um}].`, each(Level.light, Level.fluent)) == "He hit me—"
}

// How the abandoned words end in the transcript, and in an edition.
table Break  | written: Str | shown: Str {
  bare       | "me"         | "me—"
  dash       | "me—"        | "me—"
  lone_dash  | "me –"       | "me –"
  hyphens    | "me--"       | "me--"
  comma      | "me,"        | "me—"
  semicolon  | "me;"        | "me—"
  quoted     | `"me,"`      | `"me"—`
  ellipsis   | "me..."      | "me..."
  cut_off    | "m-"         | "m-"
  short_form | "Mr.,"       | "Mr.—"
  own_stop   | "me."        | "me."
}

// Each of these leaves a stop behind anywhere else.
table Fillers | written: Str {
  inside      | `{um.}`
  outside     | `{um}.`
  asking      | `{um}?`
  exclaiming  | `{ah!}`
  semicolon   | `{um;}`
  second      | `{um,} {er.}`
  first       | `{um.} {Er,}`
  trailing    | `{um}....`
}

test "a break is shown, and no stop, whatever fillers go after its +" {
  (end, fillers) = (each(Break.all), each(Fillers.all).written)
  (plus, between) =
    each((" + ", ""), (" \{uh\} + ", ""), (" [sobs] + ", " [sobs]"), (" + [sobs] ", " [sobs]"))

  start = "[He hit {end.written}{plus}"
  wanted = "He hit {end.shown}{between}"
  expect printed("{start}{fillers} Tom did].", :light) == "{wanted} Tom did."
  for level in [Level.light, Level.fluent] {
    expect printed("{start}{fillers}]", level) == wanted
    expect printed("{start}] {fillers}", level) == wanted
    expect printed("{start}{fillers} Tom did.", level) == "{wanted} Tom did."
  }
}

test "so it is where a decision takes the filler out, or keeps the abandoned words" {
  end = each(Break.all)
  start = "[He hit {end.written} + "
  place = "1:{start.char_count() + 1}"
  expect printed("{start}um].", :fluent, "{each("drop", "filler")} {place} <<um>>")
    == "He hit {end.shown}"
  expect printed("{start}\{um.\} Tom did].", :fluent, "keep 1:2 <<He hit {end.written}>>")
    == "He hit {end.shown} Tom did."
}

test "so it is in a rejoined sentence, a quotation or an inner repair" {
  expect printed("A: [He hit me, +\nB: \{Mm.\}\nA: \{um\}; Tom did].", :light)
    == "A: He hit me— Tom did."
  expect printed(`"[He hit me, + {um}]." So`, :light) == `"He hit me—" So`
  expect printed(`[He [hit, + {um.}] + {er.} Tom did].`, :light) == "He hit— Tom did."
}

test "the word after such a stop still begins a sentence" {
  expect printed(`[He hit me, + {um}]. {Er,} we left.`, :light) == "He hit me— We left."
}

test "a pause at a break becomes a dash only if a stop would have moved there" {
  expect printed(`ANN: [She left, + {um.} she stayed].`, :light) == "ANN: She left, she stayed."
  expect printed(`BOB: [He hit me; + [sobs] {um.} Tom did].`, :light)
    == "BOB: He hit me— [sobs] Tom did."
}

test "a stop still moves from before the +, or onto the replacement" {
  expect printed(`[He hit me, {um.} + Tom did].`, :light) == "He hit me. Tom did."
  expect printed(`[He hit me, + Tom did {um}].`, :light) == "He hit me, Tom did."
}

test "a corrected number doesn't become a range" {
  level = each(Level.light, Level.fluent)
  expect printed(`It was 1952—{um,} 1953, and we were five—{um,} six.`, level)
    == "It was 1952— 1953, and we were five— six."
  expect printed(`It was cold—{um,} wet in {uh} 1947–48.`, level) == "It was cold—wet in 1947–48."
  expect light("ANN: I was there [1952— +\nBOB: \{Mm.\}\nANN: 1953].")
    == "ANN: I was there 1952— 1953."
  expect light(`It was [1952—{um,} + 1953].`) == "It was 1952— 1953."
}

test "a range whose end is corrected is parted too" {
  expect printed("ANN: It was 1952–[1953 + 1954].", :fluent) == "ANN: It was 1952– 1954."
}

// What comes before a number, whose place is marked by an N.
table Lead    | written: Str {
  nothing     | "N"
  space       | " N"
  filler      | `{um}N`
  set_off     | `{um,} N`
  lone_filler | ` {um} N`
  in_braces   | `{N}`
  corrected   | "[9 + N]"
  restarted   | "[so + so] N"
  interrupted | "\nB: \{Mm.\}\nA: N"
  resumed     | "\nB: \{Mm.\}\nA: —\{um\} N"
  replacing   | "+N]"
}

table Dash | written: Str {
  em       | "—"
  en       | "–"
  hyphens  | "--"
  lone     | " —"
  moved    | ` {er}—`
}

// Returns each two numbers that have only a dash between them, with no space after it.
fn ranges_in(text: Str) -> List<Text> {
  var ranges = List<Text>(), pieces = List<Text>()
  for run in text.char_list().chunks_by(c => c.is_digit()) {
    pieces.push(run.map(c => "{c}").join(""))
  }

  for at in 1..pieces.size - 1 {
    if pieces[at].trim_start() is "—" | "–" | "--" { ranges.push(pieces[at - 1..at + 2].join("")) }
  }

  ranges
}

test "an edition has a range just where the transcript does" (steps: List<(Dash, Lead)>) {
  var text = "A: In 100", latest = "100"
  for at, (dash, lead) in steps {
    // A repair may begin at the number before.
    if lead == :replacing {
      if not text.ends_with(latest) { continue }
      text.insert(text.size - latest.size, "[")
    }

    latest = "{101 + at}"
    text.add(dash.written + lead.written.replace("N", latest))
  }

  // Only a + parts a range, and not the other marks.
  var unmarked = copy text
  for mark in ["[", "]", "\{", "\}"] { unmarked = unmarked.replace(mark, "") }
  for level in Level.all {
    made = printed(text, level)
    numbers = unicode.split_where(made, c => not c.is_digit())
    stays = ranges_in(unmarked).filter(range => {
      unicode.split_where(range, c => not c.is_digit()).all(each => each == "" or numbers.has(each))
    })

    expect ranges_in(made) == stays
  }
}

test "a number is one in words too, and no other word needs the space" {
  number = each("five", "£5", "third", "thirdly", "WWI", "tuppenny", "–5")
  expect printed("so {number}—\{um,\} {number}", :light) == "so {number}— {number}"
  expect printed("so for—\{um,\} {number}—\{um,\} so", :light) == "so for—{number}—so"
}

test "a word may be a number for a range, though not for a comma" {
  expect printed(`We sold, {um,} tuppenny buns in WWI—{um,} WWII.`, :fluent)
    == "We sold tuppenny buns in WWI— WWII."
}

test "a drop or a keep leaves no range" {
  expect printed("in 1952—um 1953", :light, "drop 1:9 <<um>>") == "in 1952— 1953"
  expect printed("in [1950–1951 + 1952]", :fluent, "keep 1:5 <<1950>>") == "in 1950– 1952"
}

test "a filler that's named between two numbers leaves no range" {
  expect printed("BOB: It was 1952—I mean, 1953.", :fluent, "filler 1:18 <<I mean>>")
    == "BOB: It was 1952— 1953."
}
