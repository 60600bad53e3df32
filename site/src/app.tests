import test_tabs { css, open_tab }

test "the uncut window glows with the town's majority, which is ruby" with test_tabs {
  glass = open_tab("/").color_at(css("canvas"), 450.0, 560.0)
  expect glass.r > 2 * glass.g and glass.b > glass.g
}
