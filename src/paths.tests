expect FilePath.of("/été 2027/cover.jpg") is not none
expect FilePath.of("/spring/") is none and Selection.of("/spring/") is not none
expect Selection.of("/") is not none
expect file_name("/spring/cover.jpg") == "cover.jpg"
expect covers("/a/", "/a/b/c") and covers("/a", "/a")
expect not covers("/a/", "/ab") and not covers("/a", "/a/b")
expect overlap("/a", "/a") and overlap("/", "/a/") and overlap("/a/b/", "/a/")
expect not overlap("/a/", "/ab/") and not overlap("/a", "/a/b")
expect after_move("/a/b/a/c", "/a/", "/é/") == "/é/b/a/c" and after_move("/a", "/a", "/b") == "/b"
expect after_move("/a/..;b", "/a/", "/c/") is none and after_move("/..;b", "/..;b", "/b") == "/b"

test "a path has one spelling" {
  path = each("", "a.jpg", "//a.jpg", "/a//", "/a/../b", "/./a", "/a\nb", "/" + "a".repeat(1_024))
  expect Selection.of(path) is none and FilePath.of(path) is none
}

test "a holding that's already at a path that no URL can name is still read and released" {
  path = each(`/a\..\b`, "/..;/b")
  expect NewPath.of(path) is none
  expect FilePath.of(path) is not none and Selection.of(path) is not none
}
