const style: [u8] = embed "style.html"

test "each font has the size that the style sheet gives it" {
  (selector, font) = each(
    (".title", Font.title),
    (".station", Font.station),
    ("text", Font.plain),
    (".km", Font.small),
    (".times", Font.small),
  )
  sheet = style.utf8_lossy()
  rule = sheet.lines().first_where(line => line.starts_with("{selector} "))
    else panic("the style sheet has a rule for it")
  expect rule.contains("font-size: {font.size}px")
}
