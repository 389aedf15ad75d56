// Tests of `cavern sample`.
import server/scenarios { CommandResult, run_command }
import ../main { expect_refusal, with_survey }
import ./fixtures { cylinder }

test "sample writes a survey, but never over another file" with scenarios {
  with_survey(cylinder(), () => {
    expect run_command("sample b --later") == CommandResult {}
    expect run_command("sweeps b").stdout.starts_with("Cavern Salzgrund 7, surveyed 2026-05-14\n")
    expect_refusal("sample a", "\"a\": it already exists")
  })
}
