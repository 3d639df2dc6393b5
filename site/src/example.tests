// The example in README.md, which is run from its own text.
import test_tabs { css }
import ./browsing { drop, emptied, go_to }
import ./rules/sides { Side }

with test_tabs

const readme: [u8] = embed "../../README.md"

test "the README's example gives the words and the counts that it shows" {
  text = readme.utf8_lossy()
  files = text.split_text("```csv\n").list()[1..].map<Text>(block => block.cut_text("```").0)
  expect files.size == 6
  tab = emptied()
  drop(tab, :first, files[..3])
  drop(tab, :second, files[3..])
  var quoted = tab.texts(css(".alert"))

  go_to(tab, "/")
  quoted += tab.texts(css(".story strong")) + tab.texts(css(".outcome"))
  expect quoted.size == 3 and quoted.all(it => text.contains("\"{it}\""))
  tab.click("Settle")

  go_to(tab, "/funding")
  for side in Side.all {
    cells = tab.texts(css(".account.side-{side.name} :is(h2, dd)"))
    expect cells.size == 5 and text.contains("| {cells.join(" | ")} |")
  }
}
