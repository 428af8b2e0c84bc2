// Helpers for the tests that run the real main on a simulated machine.
import server/scenarios
import ./main

pub const interview = "ANN: \{Um,\} [we + we] left in [1952 + 1953].\n"

pub fn with_tool(scene: fn()) {
  scenarios.run(main.main, autostart: false, files: [("ann.txt", interview)], scene)
}

fn section(title: Str, lines: [Text]) -> Text {
  "{title} ({lines.size})\n" + lines.map(line => "  {line}\n").join("")
}

// Returns the whole review that has just these lines.
pub fn review_of(
  risky: [Text] = [],
  lost_answers: [Text] = [],
  unfinished: [Text] = [],
  stumbles: [Text] = [],
) -> Text {
  [
    section("Removals with a negative or a number", risky),
    section("Lost answers", lost_answers),
    section("Unfinished repairs", unfinished),
    section("Possible stumbles with no marks", stumbles),
  ].join("\n")
}
