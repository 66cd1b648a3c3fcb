fn is_covered(pattern: Str, path: Str) -> Bool {
  covers([Pattern.read(pattern) else panic("it's a valid pattern")], path)
}

test is_covered {
  "*.jpg", "north/IMG_17.JPG"       => true
  "*.jpg", "pole.jpg.bak"           => false
  "*rc", ".rc"                      => true
  "field notes/", "a/field notes/b" => true
  "notes", "field notes"            => false
  "/todo", "TODO"                   => true
  "/todo/", "a/todo"                => false
  "a/*.txt", "a/x.txt/inside"       => true
  "a/*.txt", "a/b/y.txt"            => false
  "a/*.txt", "b/a/x.txt"            => false
  "a/*", "a"                        => false
  "a**b", "a/b"                     => false
  "f?.pdf", "f1.pdf"                => false
  "f?.pdf", "f?.pdf"                => true
  `[a]\*`, `[a]\b`                  => true
  "[a]", "a"                        => false
  "é*", "É1"                        => false
  "...", "..."                      => true
}

expect Pattern.read(each("", "/", "//", "//a", "a//", "a//b", ".", "./a", "a/../b", "a/..")) is none

// A plain matcher, which takes a character at a time. `*` matches any run of characters but `/`,
// and ASCII letters match either case.
fn is_match(pattern: [Char], text: [Char]) -> Bool {
  wanted = pattern.first() else return text.is_empty()
  if wanted == '*' and is_match(pattern[1..], text) { return true }
  next = text.first() else return false
  if wanted == '*' { return next != '/' and is_match(pattern, text[1..]) }
  next.lower_ascii() == wanted.lower_ascii() and is_match(pattern[1..], text[1..])
}

table Letter | text: Str {
  star       | "*"
  small      | "a"
  capital    | "A"
  accented   | "é"
  question   | "?"
  backslash  | `\`
}

type Name = List<Letter> where 1 <= it.size <= 3
type Names = List<Name> where 1 <= it.size <= 3

fn spell(names: [Name]) -> Text {
  names.map(name => name.map(letter => letter.text).join("")).join("/")
}

test "a pattern covers what a plain matcher says" (
  parts: Names,
  path: Names,
  starts_with_slash: Bool,
  ends_with_slash: Bool,
) {
  is_path = starts_with_slash or parts.size > 1
  expected = any end in 1..=path.size {
    is_match(
      spell(parts).char_list(),
      spell(path[if is_path { 0 } else { end - 1 }..end]).char_list(),
    )
  }

  start = if starts_with_slash { "/" } else { "" }
  pattern = "{start}{spell(parts)}{if ends_with_slash { "/" } else { "" }}"
  expect is_covered(pattern, spell(path)) == expected
}
