// Where a title keeps its files. A folder is only the start that its files' paths share.

const url_separators = ascii_set(`/\;`)

// A file's place, such as /spring/cover.jpg.
pub type FilePath = Text
  where is_path(it) and not it.ends_with("/"), "must be a path such as /spring/cover.jpg"

// A place where a file may be put. It has to fit in a download's URL, where the server also refuses
// a `.` or `..` that a backslash or a semicolon sets off. Older holdings may be at any FilePath.
pub type NewPath = FilePath
  where fits_in_url(it), "can't have a . or .. part, even beside a backslash or a semicolon"

// One file, or with a slash at the end, all that's in a folder and its subfolders.
pub type Selection = Text
  where is_path(it), "must be a file such as /spring/cover.jpg, or a folder such as /spring/"

fn is_path(path: Str) -> Bool {
  path.starts_with("/")
    and path.size <= 1_024
    and not path.contains("//")
    and not path.split('/').any(part => is_dots(part))
    and not path.char_list().any(character => character.is_unsafe_to_print())
}

pub fn fits_in_url(path: Str) -> Bool {
  not path.split_in(url_separators).any(part => is_dots(part))
}

fn is_dots(part: Str) -> Bool { part == "." or part == ".." }

pub fn is_folder(selection: Selection) -> Bool { selection.ends_with("/") }

pub fn covers(selection: Selection, path: FilePath) -> Bool {
  if is_folder(selection) { path.starts_with(selection) } else { path == selection }
}

// Whether they're the same, or one is a folder that has the other inside it.
pub fn overlap(a: Selection, b: Selection) -> Bool {
  a == b or (is_folder(a) and b.starts_with(a)) or (is_folder(b) and a.starts_with(b))
}

// Where `path` goes when `from` is moved to `to`, or none if no file may be put there.
pub fn after_move(path: FilePath, from: Selection, to: Selection) -> NewPath? {
  rest = path.strip_prefix(from) else panic("a move takes only what it covers")
  NewPath.of("{to}{rest}")
}

pub fn file_name(path: FilePath) -> Str { path.cut_last('/').1 else panic("a path has a slash") }
