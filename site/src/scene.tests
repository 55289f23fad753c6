import test_tabs { BrowserTab, becomes_true, css, open_tab, wait }

with test_tabs

// How far down the picture a part is drawn. Its transform is "translate(X Y)".
fn depth(tab: BrowserTab, selector: Str) -> F64 {
  transform = tab.attribute(css(selector), "transform") else panic("it has no transform")
  (_, rest) = transform.cut(' ')
  rest?.strip_suffix(")")?.to_float() else panic("its transform has another form")
}

test "nothing moves until the driver is started" {
  tab = open_tab("/")
  wait(1s)
  expect depth(tab, ".hammer") == 246.0
  expect depth(tab, ".rose .cup") == 322.0 and depth(tab, ".rose .saucer") == 322.0
}

test "the hammer rises first, and its blow throws a cup off its saucer" {
  tab = open_tab("/")
  tab.click("Start the driver")
  wait(380ms)
  expect depth(tab, ".hammer") < 200.0 and depth(tab, ".rose .saucer") == 322.0
  wait(240ms)
  expect depth(tab, ".rose .cup") < depth(tab, ".rose .saucer") < 322.0
}

test "a cup that's in the air when the driver stops still comes down" {
  tab = open_tab("/")
  tab.click("Start the driver")
  expect becomes_true(1s, () => depth(tab, ".rose .cup") < depth(tab, ".rose .saucer"))
  tab.click("Stop the driver")
  wait(2s)
  expect depth(tab, ".rose .cup") == 322.0 and depth(tab, ".hammer") == 246.0
}
