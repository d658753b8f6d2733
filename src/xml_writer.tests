test "elements are nested and indented, and an attribute with no value is left out" {
  written = document("a", [("x", "1"), ("y", none), ("z", "")], xml => {
    xml.element("b", [], inner => inner.leaf("c", "text"))
    xml.element("d", [], _ => {})
  })

  expect written == """
    <?xml version="1.0" encoding="UTF-8"?>
    <a x="1" z="">
      <b>
        <c>text</c>
      </b>
      <d>
      </d>
    </a>
    """
}

test "text can't be taken for markup" {
  text = `<"Pu'u" &amp; ]]>`
  written = document("a", [("x", text)], xml => xml.leaf("b", text)).lines()
  expect written[1] == `<a x="&lt;&quot;Pu'u&quot; &amp;amp; ]]&gt;">`
  expect written[2] == `  <b>&lt;"Pu'u" &amp;amp; ]]&gt;</b>`
}

test "only a character that XML can't hold is replaced" {
  lost = each("\u{0}", "\u{8}", "\u{b}", "\u{1b}", "\u{1f}", "\u{fffe}", "\u{ffff}")
  kept = each("\t", " ", "\u{7f}", "ā", "\u{d7ff}", "\u{e000}", "\u{10000}", "\u{10ffff}")
  expect escaped("{kept}{lost}{kept}") == "{kept}\u{fffd}{kept}"
}
