fn extents(text: Str) -> List<(Int, Int, Int)> {
  read(text).repairs.map(repair => (Int(repair.start), Int(repair.break_at), Int(repair.end)))
}

test "repairs nest on either side, and hold fillers" {
  text = `[[a + b] + {um} [c + d]] [sighs] e`
  expect extents(text) == [(0, 1, 2), (3, 4, 5), (0, 2, 5)]
  expect read(text).words.map(word => word.depth) == [2, 1, 0, 1, 0, 0, 0]
  expect read(text).words.map(word => word.role)
    == [:speech, :speech, :filler, :speech, :speech, :note, :speech]
}

test "a repair waits while someone else talks, and makes repairs of their own" {
  text = "A: [a\nB: [b + c\nA: + d]\nB: e]"
  expect extents(text) == [(0, 3, 4), (1, 2, 5)]
  expect read(text).repairs.map(repair => repair.speaker) == [1, 2]
}

test "a repair that's never closed is kept as such" {
  expect extents("[a + b [c") == [(2, 2, 2), (0, 1, 1)]
  expect read("[a + b [c").repairs.all(repair => not repair.is_closed())
}

test "punctuation finds its word across marks" {
  expect read(`"[ I, + I ] , {um}." so`).words.map(word => copy word.style) == [
    Style { spacing: :joined, opening: "\"", closing: "," },
    Style { spacing: :space, closing: "," },
    Style { spacing: :space, closing: ".\"" },
    Style { spacing: :space },
  ]
}

fn refusal(text: Str) -> (Text, Problem)? {
  _ = read(text) catch e { return ("{e.place}", e.problem) }
  none
}

expect refusal("a + b") == ("1:3", :stray_plus)
expect refusal("A: [a\nB: + b]") == ("2:4", :stray_plus)
expect refusal("[a + b + c]") == ("1:8", :second_plus)
expect refusal("a [+ b]") == ("1:4", :nothing_abandoned)
expect refusal("A: a [\nB: b\nA: + c]") == ("3:4", :nothing_abandoned)
expect refusal(`[a {um} a]`) == ("1:10", :missing_plus)
expect refusal("A: [a +\nB: b]") == ("2:5", :stray_bracket)
expect refusal(`um}`) == ("1:3", :stray_brace)
expect refusal(`{um [a + b]`) == ("1:5", :mark_in_filler)
expect refusal("a \{um\n\n\}") == ("1:3", :unclosed_filler)
