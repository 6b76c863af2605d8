// A page test finishes every animation at once, so this only sees that they're asked for. The
// script test/lowers_its_neck.mjs watches them play.
import test_tabs { css, open_tab }
import ./player { pick }

const styles: Str = embed "giraffe.css"

test "each giraffe that stands has a neck and a head, and the style sheet animates both"
    with test_tabs {
  part = each(".neck", ".head")
  tab = open_tab("/")
  pick(tab, "G4 D3 H1 E6 D8 F8")
  expect tab.count(css(".board .giraffe {part}")) == 2

  rule = styles.lines().filter_map(line => line.strip_prefix("{part} \{ animation: ")).join("")
  expect styles.contains("@keyframes {rule.cut(' ').0} \{ from \{ transform: ")
}
