// Looks into "week", the folder that the tests save their booklets in.
import server/scenarios { CommandResult, main_host, read_file }
import ../booklet { Booklet, Request }
import ../pictures { Part }

// Returns the name and contents of every file below the folder.
pub fn files_in_week() -> Map<Text, List<u8>> {
  main_host().edit_disk(disk => {
    var found = Map<Text, List<u8>>()
    for path, contents in disk.files {
      if path.strip_prefix("week/") is some(name) { found[name] = contents }
    }

    found
  })
}

// The folder has to hold this booklet's pages, and no others with such names.
pub fn check_saved(request: Request, saved: CommandResult) {
  made = Booklet(request)
  var names = ""
  for (part, name) in [(Part.puzzles, "puzzles"), (Part.key, "key"), (Part.bonus, "bonus")] {
    pages = pictures.pages(made, part)
    for number in 1..=12 {
      expect read_file("week/{name}-{number}.svg") == pages.get(number - 1)
      if number <= pages.size { names.add("{name}-{number}.svg\n") }
    }
  }

  expect saved == CommandResult { stdout: names }
}

// Whether every page in the folder is that page of this booklet. Some may be missing.
pub fn has_only_pages_of(request: Request) -> Bool {
  made = Booklet(request)
  Part.all.all(part => {
    pages = pictures.pages(made, part)
    for number in 1..=12 {
      found = read_file("week/{part.name}-{number}.svg")
      if found is not none and found != pages.get(number - 1) { return false }
    }

    true
  })
}
