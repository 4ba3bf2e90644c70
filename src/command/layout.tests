// Puts a whole printed booklet together, so that a test can check every byte and still write out
// only the parts that are its own.
import server/scenarios { CommandResult }

pub const fill_in_the_blanks = "Fill in the blanks, and write the rule that you used."

// `options` are those in the footer.
pub data Parts {
  stderr: Text = "",
  instruction: Text = "Write the next number, and the rule that you used.",
  sheet: Text,
  key: Text,
  bonus: Text,
  options: Text,
}

pub fn printed(parts: Parts) -> CommandResult {
  CommandResult {
    stderr: parts.stderr,
    stdout: """
      WHAT COMES NEXT
      {parts.instruction}

      {parts.sheet}

      KEY

      {parts.key}

      BONUS: PATTERNS THAT BREAK
      Each of these keeps to a simple rule for long enough to fool you.

      {parts.bonus}

      Made with {parts.options}

      """,
  }
}
