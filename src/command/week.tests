// Looks into "week", the folder that the tests save their booklets in.
import server/scenarios { CommandResult, main_host, read_file }
import ../booklet { Booklet, Request }
import ../marks { Part }
import ../pictures

// Returns the name and contents of every file below the folder.
pub fn files_in_week() -> Map<Text, List<u8>> {
  main_host().edit_disk(disk => {
    var found = Map<Text, List<u8>>()
    for path, contents in disk.files {
      if path.strip_prefix("week/") is some(name) { found[name] = contents }
    }

    found
  })
}

// A name that a page could have, with what the folder has there and what a booklet puts there.
data Slot { name: Text, found: Text?, wanted: Text? }

fn slots_for(request: Request) -> List<Slot> {
  made = Booklet(request)
  var slots = List<Slot>()
  for (part, prefix) in [(Part.puzzles, "puzzles"), (Part.key, "key"), (Part.bonus, "bonus")] {
    pages = pictures.pages(made, part)
    for number in 1..=12 {
      name = "{prefix}-{number}.svg"
      slots.push(Slot { name, found: read_file("week/{name}"), wanted: pages.get(number - 1) })
    }
  }

  slots
}

// The folder has to hold this booklet's pages and no others, and the run has to have listed them.
pub fn check_saved(request: Request, saved: CommandResult) {
  var names = ""
  for slot in slots_for(request) {
    expect slot.found == slot.wanted
    if slot.wanted is not none { names.add("{slot.name}\n") }
  }

  expect saved == CommandResult { stdout: names }
}

// Whether every page in the folder is that page of this booklet. Some may be missing.
pub fn has_only_pages_of(request: Request) -> Bool {
  slots_for(request).all(slot => slot.found is none or slot.found == slot.wanted)
}
