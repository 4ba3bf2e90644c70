import ./booklet { Booklet }
import ./own { Own }
import ./pictures
import ./questions

fn passes_as(name: Str, contents: Str) -> Bool { is_page(name, () => copy contents.bytes) }

test "pages that are already in people's folders are still known, whatever the footer becomes" {
  own = each("", " --own Ann&#39;s week.txt", " --own -x.txt")
  footer = """
    <text x='48' y='1088' font-size='10' fill='#66717f'>Made with --seed 7 --count 18{own}</text>
    <text x='746' y='1088' font-size='10' fill='#66717f' text-anchor='end'>Page 2 of 4</text>
    """
  expect passes_as("key-2.svg", footer) and not passes_as("key-4.svg", footer)
}

test "a file with any other name isn't even read" {
  name = each("notes.txt", "key-02.svg", "key-2.svg.bak", "my-key-2.svg")
  expect not is_page(name, () => panic("it was read"))
}

test "a file's name can't break the footer, or pass for another page's number" {
  own = Own("Q&A\n<b>Page 2 of 2", questions.parse("1, 3, 7, 15 = 31"))
  page = pictures.pages(Booklet(Request { seed: 1, count: 0, own }), :puzzles)[0]
  expect page.contains(" --own &#39;Q&amp;A\u{fffd}&lt;b&gt;Page 2 of 2&#39;<")
  expect passes_as("puzzles-1.svg", page) and not passes_as("puzzles-2.svg", page)
}

test "a file's name is quoted unless it has just letters, digits, dots, underscores and dashes" {
  (name, typed) = each(
    ("Week_1-b.txt", "Week_1-b.txt"),
    ("-", "./-"),
    ("-my week.txt", "'./-my week.txt'"),
    ("a+b,c=d@e.txt", "'a+b,c=d@e.txt'"),
    ("año.txt", "'año.txt'"),
    ("''", `''\'''\'''`),
    ("a\tb", "'a\u{fffd}b'"),
  )

  expect as_typed(name) == typed
}
