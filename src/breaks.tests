// Checks that abandoned words never read as finished because a filler went.
import ./decisions
import ./edition
import ./marks
import ./removal { Level }

fn printed(text: Str, level: Level, decided: Str = "") -> Text {
  edition.make(decisions.apply(marks.read(text), decided), level).text.trim_suffix("\n")
}

// How the abandoned words end in the transcript, and in an edition.
table Break  | written: Str | shown: Str {
  bare       | "me"         | "me—"
  dash       | "me—"        | "me—"
  lone_dash  | "me –"       | "me –"
  hyphens    | "me--"       | "me--"
  comma      | "me,"        | "me—"
  quoted     | `"me,"`      | `"me"—`
  ellipsis   | "me..."      | "me..."
  cut_off    | "m-"         | "m-"
  short_form | "Mr.,"       | "Mr.—"
  own_stop   | "me."        | "me."
}

// Each of these leaves a stop behind anywhere else.
table Fillers | written: Str {
  inside      | `{um.}`
  outside     | `{um}.`
  asking      | `{um}?`
  exclaiming  | `{ah!}`
  semicolon   | `{um;}`
  second      | `{um,} {er.}`
  first       | `{um.} {Er,}`
  trailing    | `{um}....`
}

test "a break is shown, and no stop, whatever fillers go after its +" {
  (end, fillers) = (each(Break.all), each(Fillers.all).written)
  (plus, between) =
    each((" + ", ""), (" \{uh\} + ", ""), (" [sobs] + ", " [sobs]"), (" + [sobs] ", " [sobs]"))

  start = "[He hit {end.written}{plus}"
  wanted = "He hit {end.shown}{between}"
  expect printed("{start}{fillers} Tom did].", :light) == "{wanted} Tom did."
  for level in [Level.light, Level.fluent] {
    expect printed("{start}{fillers}]", level) == wanted
    expect printed("{start}] {fillers}", level) == wanted
    expect printed("{start}{fillers} Tom did.", level) == "{wanted} Tom did."
  }
}

test "so it is where a decision takes the filler out, or keeps the abandoned words" {
  end = each(Break.all)
  start = "[He hit {end.written} + "
  place = "1:{start.char_count() + 1}"
  expect printed("{start}um].", :fluent, "{each("drop", "filler")} {place} <<um>>")
    == "He hit {end.shown}"
  expect printed("{start}\{um.\} Tom did].", :fluent, "keep 1:2 <<He hit {end.written}>>")
    == "He hit {end.shown} Tom did."
}

test "so it is in a rejoined sentence, a quotation or an inner repair" {
  expect printed("A: [He hit me, +\nB: \{Mm.\}\nA: \{um\}; Tom did].", :light)
    == "A: He hit me— Tom did."
  expect printed(`"[He hit me, + {um}]." So`, :light) == `"He hit me—" So`
  expect printed(`[He [hit, + {um.}] + {er.} Tom did].`, :light) == "He hit— Tom did."
}

test "the word after such a stop still begins a sentence" {
  expect printed(`[He hit me, + {um}]. {Er,} we left.`, :light) == "He hit me— We left."
}

test "a stop still moves from before the +, or onto the replacement" {
  expect printed(`[He hit me, {um.} + Tom did].`, :light) == "He hit me. Tom did."
  expect printed(`[He hit me, + Tom did {um}].`, :light) == "He hit me, Tom did."
}
