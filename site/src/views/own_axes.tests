import test_tabs { BrowserTab, css, open_tab, wait }

with test_tabs

const albite = "/?crystal=ci.8p144_12p787_7p16_94p26_116p6_87p67.clear.0_0_1_60.0_1_0_60.1_0_0_60"

// What the fields show, as in "a=1 c=2".
fn fields(tab: BrowserTab) -> Text {
  tab.texts(css(".own-axes i")).map(label => "{label}={tab.value(label)}").join(" ")
}

fn apply(tab: BrowserTab, figures: Str) {
  for figure in figures.words() {
    (label, text) = figure.cut('=')
    tab.type(label, text else panic("a figure has a value"))
  }

  tab.click("Apply")
}

fn net_of(tab: BrowserTab) -> Text {
  tab.attribute(css(".preview .cuts"), "d") else panic("there's a net")
}

test "each system offers just what it leaves free, starting from the present axes" {
  set_time_limit(120s)
  tab = open_tab("/")
  expect tab.texts(css("option", text: "My own")) == [] and tab.is_disabled("Axes")
  for (mineral, offered) in [
    ("Zircon", "a=6.607 c=5.982"),
    ("Emerald", "a=9.21 c=9.19"),
    ("Calcite", "a=1 c=0.8543"),
    ("Sulfur", "a=10.47 b=12.87 c=24.49"),
    ("Gypsum", "a=0.6899 b=1 c=0.4124 β=99.3"),
    ("Amazonite", "a=8.58 b=12.96 c=7.22 α=90.6 β=115.9 γ=87.7"),
  ] {
    tab.click(mineral)
    expect fields(tab) == ""
    tab.type("Axes", "My own")
    expect fields(tab) == offered and tab.texts(css(".stage h2")) == [mineral]
  }

  tab.type("Axes", "Of microcline")
  expect fields(tab) == "" and tab.texts(css(".stage h2")) == ["Amazonite"]
}

test "rutile's axes apply as one step, at any size, and last until the system changes" {
  set_time_limit(120s)
  tab = open_tab("/?crystal=d4h.zircon.red.1_0_1_87")
  zircon = net_of(tab)
  tab.type("Axes", "My own")
  tab.type("a", "4.594")
  expect net_of(tab) == zircon and tab.is_disabled("Undo")
  apply(tab, "c=2.959")
  rutile = net_of(tab)
  expect rutile != zircon and tab.texts(css(".distance")) == ["at 1.00"] and tab.is_focused("Apply")
  tab.click("Undo")
  expect net_of(tab) == zircon and tab.value("Axes") == "zircon" and fields(tab) == ""
  expect tab.is_disabled("Undo")
  tab.click("Redo")
  expect tab.value("Axes") == "own" and fields(tab) == "a=4.594 c=2.959"
  apply(tab, "a=45.94 c=29.59")
  expect net_of(tab) == rutile
  tab.click("Undo")
  expect fields(tab) == "a=4.594 c=2.959"
  tab.type("Class", "Trapezohedral (422)")
  expect fields(tab) == "a=4.594 c=2.959" and tab.value("Axes") == "own"
  tab.type("System", "Hexagonal")
  expect fields(tab) == "" and tab.value("Axes") == "beryl"
}

test "a link, a reload and the shelf bring back the axes as they were applied" {
  set_time_limit(120s)
  tab = open_tab("/?crystal=ci.kyanite.clear.0_0_1_60.0_1_0_60.1_0_0_60")
  figures = "a=8.144 b=12.787 c=7.16 α=94.26 β=116.6 γ=87.67"
  tab.type("Axes", "My own")
  apply(tab, figures)
  pattern = net_of(tab)
  tab.click("Keep on the shelf")
  wait(400ms)
  friend = open_tab(tab.address(), browser: "friend")
  tab.reload()
  later = open_tab("/")
  later.click(css("li:first-child > .niche"))
  for it in [friend, tab, later] { expect fields(it) == figures and net_of(it) == pattern }
}

test "axes outside the rules are refused with their reason, and leave everything as it was" {
  set_time_limit(120s)
  unreadable = "a has to be a number from 0.1 to 100, with up to four decimals."
  flat = "These angles make the cell too flat. Its volume has to be at least half of a × b × c."
  (figures, reason) = each(
    ("a=", unreadable),
    ("a=abc", unreadable),
    ("a=0", "a has to be from 0.1 to 100."),
    ("a=8.14401", unreadable),
    ("a=9 α=94.261", "α has to be a number from 45° to 135°, with up to two decimals."),
    ("β=135.01", "β has to be from 45° to 135°."),
    ("b=57.29", "b can be at most 8 times as long as c."),
    ("γ=135", flat),
    ("α=120 β=120 γ=120", flat),
  )
  tab = open_tab(albite)
  before = net_of(tab)
  apply(tab, figures)
  expect tab.texts(css(".own-axes [role=alert]")) == [reason]
  expect net_of(tab) == before and tab.is_disabled("Undo")

  // Nor does a change to something else take the typing away.
  tab.click("Green")
  expect figures.words().list().all(it => fields(tab).words().list().has(it))
}

test "axes just within the rules are accepted" {
  tab = open_tab(albite)
  before = net_of(tab)
  apply(tab, "b=57.29")
  apply(tab, each("b=57.28", "b=12.787 γ=130"))
  expect not tab.has_text(css(".own-axes"), "at most")
  expect net_of(tab) != before and not tab.is_disabled("Undo")
}

test "a link with axes that would be refused is a bad link" {
  tab = open_tab(albite.replace("87p67", "135"))
  expect tab.is_visible("That link's crystal couldn't be read, so here's fluorite.")
}
