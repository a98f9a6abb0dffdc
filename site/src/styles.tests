const page_styles: [u8] = embed "../style.css"
const view_files = embed "views/"

// A canvas that a style flipped would show the other hand, and a test that reads pixels can't tell.
test "no style can mirror a picture or an icon" {
  sheets = view_files.filter(((name, _)) => name.ends_with(".css")).map(((_, bytes)) => bytes)
  expect sheets.any(sheet => sheet.contains(".horn canvas"))
  for word in ["transform", "scale", "rotate", "reflect"] {
    expect not page_styles.contains(word)
    expect not sheets.any(sheet => sheet.contains(word))
  }
}
