// What marks a file as a booklet's page: its name, its footer and its page number. They're all
// written here and recognized here. Saving removes whatever `is_page` accepts, and that has to
// include the pages that earlier versions saved.
import printf
import ./booklet { Request }

// The booklet's parts are saved apart, so that the key needn't be handed out.
pub type Part = puzzles | key | bonus

const footer_opening = "Made with --seed "

pub fn file_name(part: Part, number: Int) -> Text { "{part.name}-{number}.svg" }

// Gives the options that make this booklet again. The printed text ends with this too.
pub fn footer(request: Request) -> Text {
  grade = if request.grade is some(only) { " --grade {only.name}" } else { "" }
  two = if request.wants_two { " --two" } else { "" }
  own = if request.own is some(found) { " --own {as_typed(found.file_name)}" } else { "" }
  "{footer_opening}{request.seed} --count {request.count}{grade}{two}{own}"
}

pub fn page_labels(total: Size) -> List<Text> {
  List.filled_by(total, at => "{label_opening(at + 1)}{total}")
}

fn label_opening(number: Int) -> Text { "Page {number} of " }

// Whether a file has a page's name, a footer, and the same number inside as in its name. A page
// that somebody has renamed to keep it, as key-2027.svg, doesn't. The file is read only if its name
// is a page's.
pub fn is_page<E>(name: Str, read_file: fn() -> List<u8>? fails E) -> Bool {
  number = number_in(name) else return false
  contents = read_file() else return false

  // Each has to follow a tag, so that words in the name of the tutor's file can't pass for it.
  contents.contains(">{footer_opening}") and contents.contains(">{label_opening(number)}")
}

// Returns none unless `file_name` could have given this name.
fn number_in(name: Str) -> Int? {
  digits = try name.trim_suffix(".svg").cut('-').1
  number = try digits.to_int()
  if Part.all.any(part => file_name(part, number) == name) { number } else { none }
}

const needs_no_quotes =
  ascii_set_where(c => c is 'a'..='z' | 'A'..='Z' | '0'..='9' | '.' | '_' | '-')

// Writes a file's name so that a shell passes it on whole, and it isn't taken for an option.
fn as_typed(file_name: Str) -> Text {
  folder = if file_name.starts_with("-") { "./" } else { "" }
  path = "{folder}{printf.replace_control_chars(file_name)}"
  if file_name.bytes.all(byte => needs_no_quotes.has(byte)) { return path }
  "'{path.replace("'", `'\''`)}'"
}
