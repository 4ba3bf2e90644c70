// Saves a booklet's pages in a folder, in place of any old booklet's, and harms nothing else there.
import io
import system
import ./booklet { Booklet }
import ./marks { Part }
import ./pictures

// Something that isn't a booklet's has the name that a page needs.
pub data InTheWay { name: Text }

// Returns the names of the files that it saved.
pub fn save(made: Booklet, out: system.Setting) -> List<Text> {
  var pages = Map<Text, Text>()  // Each page's source, by its file's name.
  for part in Part.all {
    for at, source in take pictures.pages(made, part) {
      pages[marks.file_name(part, at + 1)] = source
    }
  }

  folder = folder_path(out)
  io.make_folders(folder)

  // Some shared drives have no locks, which is no reason to refuse a save there.
  _lock: io.Lock? = io.lock("{folder}/") catch io.Error { reason: :unsupported, .. } { none }
  old_names = Set.of(pages_in(folder))
  check_replaceable(old_names, pages, folder)

  staging: Path = "{folder}/.what-comes-next-unfinished"
  io.remove_tree(staging)  // A run that was stopped may have left this.
  replace_pages(old_names, pages, folder, staging) catch e {
    io.remove_tree(staging) catch _ {}  // The first failure is the one to report.
    fail e
  }

  pages.keys()
}

// No name can be added to a Path that ends in "/.", since Paths use "/./" as a marker. A Setting
// that ends in "/./" loses that dot as it becomes a Path, so the slash has to go on first.
fn folder_path(given: system.Setting) -> Path {
  folder: system.Setting = if given.path_text().ends_with("/.") { "{given}/" } else { given }
  "{folder}"
}

// Fails if saving would destroy something that the tutor means to keep.
fn check_replaceable(old_names: Set<Text>, pages: Map<Text, Text>, folder: Path) {
  for name, _ in pages {
    if not old_names.has(name) and io.stat_no_follow("{folder}/{name}") is not none {
      fail InTheWay { name }
    }
  }

  // Removing a page wouldn't notice that it had been made read-only.
  for name in old_names { _ = io.open_to_write("{folder}/{name}", create: false) }
}

// No old page goes until all the new ones are written, and no new page comes until all the old ones
// are gone. So wherever this stops, the folder never has one booklet's sheet with another's key.
fn replace_pages(old_names: Set<Text>, pages: Map<Text, Text>, folder: Path, staging: Path) {
  // A power cut could otherwise keep a later step, and undo an earlier one.
  claim before io.remove(_, _) { io.sync_tree(staging) returned _ }
  claim before io.rename_new(_, _, _) { io.sync(folder) returned _ }

  io.make_folders(staging)
  for name, source in pages {
    io.stage("{folder}/{name}", source, at: "{staging}/{name}", durable: false)
  }

  io.sync_tree(staging)
  for name in old_names { io.remove("{folder}/{name}", durable: false) }
  io.sync(folder)
  for name, _ in pages {
    io.rename_new("{staging}/{name}", "{folder}/{name}", durable: false)
  }

  io.sync(folder)
  io.remove(staging)
}

// Returns the names of the pages that earlier runs saved.
fn pages_in(folder: Path) -> List<Text> {
  io.list_names(folder)
    .filter(name => marks.is_page(name, () => read_plain_file("{folder}/{name}")))
}

// Returns none for a link, a folder or anything else that isn't a plain file.
fn read_plain_file(path: Path) -> List<u8>? {
  if io.stat_no_follow(path)?.kind == :file { io.read(path) } else { none }
}
