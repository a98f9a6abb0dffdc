const page_styles: [u8] = embed "../style.css"
const page_markup: [u8] = embed "../index.html"
const app_markup: [u8] = embed "app.stet"
const view_files = embed "views/"

// A canvas that a style flipped would show the other hand, and a test that reads pixels can't tell.
test "no style can mirror a picture or an icon" {
  sheets = view_files.filter(((name, _)) => name.ends_with(".css")).map(((_, bytes)) => bytes)
  expect sheets.any(sheet => sheet.contains(".horn canvas"))
  for word in ["transform", "scale", "rotate", "reflect"] {
    expect not page_styles.contains(word)
    expect not sheets.any(sheet => sheet.contains(word))
  }
}

test "the markup has no styles of its own, which that test wouldn't see" {
  views = view_files.filter(((name, _)) => name.ends_with(".stet")).map(((_, bytes)) => bytes)
  expect views.any(markup => markup.contains("<canvas"))
  for word in ["style.", "style=", "<style"] {
    expect not page_markup.contains(word) and not app_markup.contains(word)
    expect not views.any(markup => markup.contains(word))
  }
}
