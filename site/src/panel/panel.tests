import test_tabs { BoundingBox, BrowserTab, css, open_tab, wait }
import ../helpers { enter, open_icefall, open_saved, shown_loss }
import ../rules/sample

with test_tabs

fn pixels(tab: BrowserTab, selector: Str, name: Str) -> Text {
  (tab.attribute(css(selector), name)?.to_float() else panic("it isn't a number")).to_fixed(1)
}

// Where a stake's ground starts and how wide it is. The glacier's 5 km² run from 16 to 616.
fn ground(tab: BrowserTab, stake: Int) -> Text {
  patch = ".ribbon[data-stake='{stake}'] rect"
  "{pixels(tab, patch, "x")} + {pixels(tab, patch, "width")}"
}

fn hatched(tab: BrowserTab) -> List<Int> {
  [0, 1, 2, 3, 4, 5, 6, 7].filter(band => tab.count(css(".estimated[data-band='{band}']")) == 1)
}

test "the panel opens on the sample's loss, with a bar for each band" {
  tab = open_tab("/")
  expect tab.texts(css("#loss")) == ["2.610"]
  expect tab.texts(css("#standing")) == ["13.05 million m³ of water, from 5.000 km² of ice"]
  expect tab.texts(css(".bar text"))
    == ["4.590", "3.870", "3.272", "3.411", "2.120", "1.530", "0.990", "0.990"]
  expect pixels(tab, ".bar[data-band='5'] .water", "height") == "28.0"
  expect pixels(tab, ".bar[data-band='5'] .water", "width") == "92.4"
  expect hatched(tab) == [5, 7]
}

test "a stake's neighbors stretch over its ground while it's off" {
  tab = open_tab("/")
  expect [3, 4, 5].map(id => ground(tab, id)) == ["120.0 + 90.1", "210.2 + 126.2", "336.3 + 150.3"]
  tab.click("S4 on the profile")
  expect [3, 4, 5].map(id => ground(tab, id)) == ["120.0 + 153.5", "273.5 + 0.0", "273.5 + 213.1"]
  expect hatched(tab) == [3, 5, 7]
  expect tab.texts(css("#loss")) == ["2.431"]
  expect tab.texts(css("#standing")) == ["−0.179 with S4 off, from 2.610"]
  tab.press_in("S4 on the profile", "space")
  expect tab.texts(css("#loss")) == ["2.610"]
}

test "one stake covers the whole glacier, and with none there's no answer" {
  tab = open_tab("/")
  for id in 1..=5 { tab.click("S{id} on the profile") }
  expect ground(tab, 7) == "16.0 + 600.0"
  expect tab.texts(css("#loss")) == ["0.990"]
  tab.click("S7 on the profile")
  expect tab.texts(css("#loss")) == ["No answer yet"]
  expect tab.is_visible("Every stake with a whole season is off. Switch one on.")
}

// S4 has 2.146 of the 5 km² below it, and is 360 m up the glacier's 800.
test "a stake stands at its elevation, and the mean's line hangs at the answer" {
  tab = open_tab("/")
  foot = ".shaft[data-stake='4'] circle"
  expect pixels(tab, foot, "cx") == "273.5" and pixels(tab, foot, "cy") == "200.5"
  expect tab.attribute(css(".mean"), "style")?.contains("504.76") == true
  expect tab.texts(css(".pole.unknown")) == ["S6"]
  expect [4, 5, 6, 7].map(band => tab.count(css(".bar[data-band='{band}'] rect"))) == [1, 2, 1, 2]
}

test "a stake that's moved past the others takes its ground with it" {
  tab = open_tab("/")
  enter(tab, "Elevation of S1", "3150")
  expect ground(tab, 1) == "586.0 + 30.0" and ground(tab, 2) == "16.0 + 104.0"
}

test "on a small laptop, the caption has room for every reading behind the answer" {
  tab = open_tab("/")
  tab.resize(1280, 720)
  tab.click(css("#loss button"))
  (box, last) =
    (tab.bounding_box(css(".trace.active")), tab.bounding_box(css(".trace li:last-child")))
  expect last.y + last.height <= box.y + box.height
}

test "when only elevations are lacking for an answer, the panel asks for them" {
  tab = open_tab("/")
  for id in 1..=5 { tab.click("Use S{id}") }
  enter(tab, "Elevation of S7", "")
  expect tab.texts(css("#standing")) == ["Give the stakes their elevations."]
}

test "no hatching runs through a band's figure, whichever bands are estimated" {
  tab = open_tab("/")
  tab.resize(each(390, 1440), 900)
  for id in [4, 1, 7, 2, 5] {
    (figures, hatches) =
      (tab.bounding_boxes(css(".bar text")), tab.bounding_boxes(css(".bar rect:not(.water)")))
    expect not figures.is_empty() and not hatches.is_empty()
    expect figures.all(figure => hatches.all(hatch => not hatch.overlaps(figure)))
    tab.click("Use S{id}")
  }
}

test "22 tags keep clear of the ice, the elevations and each other" {
  tab = open_icefall(each(1440, 1024, 390))
  tags = tab.bounding_boxes(css(".pole rect"))
  labels = tab.bounding_boxes(css("svg .caption"))
  feet = tab.bounding_boxes(css(".shaft circle"))
  expect tags.size == 22 and feet.size == 22
  for tag in tags {
    expect labels.all(label => not label.overlaps(tag))
    expect feet.all(foot => foot.x > tag.x + tag.width or foot.y > tag.y + tag.height)
    expect tags.count(other => other.overlaps(tag)) == 1
  }
}

test "in a crowd, a press on a tag switches its own stake" {
  set_time_limit(3m)
  tab = open_icefall(1440)
  for id in 12..=22 {
    tab.click("Icefall {id} on the profile")
    expect not tab.is_checked("Use Icefall {id}")
  }
}

// No label overlaps another, and each has lettering of at least 7.6 pixels, whose box is 9 high.
fn expect_readable(tab: BrowserTab) {
  labels = tab.bounding_boxes(css(".panel svg text"))
  expect labels.all(label => label.height > 8.99)
  expect labels.all(label => labels.count(other => other.overlaps(label)) == 1)
}

fn is_within(box: BoundingBox, frame: BoundingBox) -> Bool {
  frame.x <= box.x <= frame.x + frame.width - box.width
    and frame.y <= box.y <= frame.y + frame.height - box.height
}

// The answer, the whole profile and the touched figure's sum are all in the window, one under
// another.
fn expect_together(tab: BrowserTab, width: Int, height: Int) {
  window = BoundingBox { x: 0.0, y: 0.0, width: F64(width), height: F64(height) }
  (header, caption) =
    (tab.bounding_box(css(".panel > header")), tab.bounding_box(css(".trace.active")))
  expect is_within(header, window) and is_within(caption, window)
  expect is_within(tab.bounding_box(css("#sum")), caption)
  for part in tab.bounding_boxes(css(".panel svg :is(text, .ice, .water, .pole rect)")) {
    expect is_within(part, window)
    expect header.y + header.height <= part.y <= caption.y - part.height
  }
}

test "on a small laptop, the profile can be read, in sight of the answer and its sum" {
  (width, height) = each((1280, 590), (1366, 650), (1024, 700))
  tab = open_tab("/")
  tab.resize(width, height)
  tab.hover(css("#loss button"))
  wait(1s)
  expect_readable(tab)
  expect_together(tab, width, height)
  tab.click("S4 on the profile")
  expect shown_loss(tab) == "2.431"
}

// The sizes lie on both sides of each point at which the panel's layout changes.
test "in any window from 1024 × 590, the profile can be read, by either method" {
  set_time_limit(5m)
  tab = open_tab("/")
  tab.set_reduced_motion(true)
  if each(false, true) {
    for button in ["Fitted line", "Use S4"] { tab.click(button) }
  }

  tab.focus(css("#loss button"))
  for width in [1024, 1100, 1200, 1230, 1536, 2560] {
    for height in [590, 703, 704, 1100] {
      tab.resize(width, height)
      wait(50ms)
      expect_readable(tab)
      expect_together(tab, width, height)
    }
  }
}

// The picture's frame, the outline of its ice, and where its tags are.
fn shape(tab: BrowserTab) -> List<Text?> {
  wait(100ms)
  [tab.attribute(css(".panel > svg"), "viewBox"), tab.attribute(css(".panel .ice"), "points")]
    + List.filled_by(7, i => tab.attribute(css(".pole.tint-{i + 1} rect"), "y"))
}

test "the profile's shape follows its window there and back, and has room to say an area is missing" {
  phone = shape(open_saved(sample.survey(), window: (390, 800)))
  tab = open_saved(sample.survey(), window: (1280, 590))
  laptop = shape(tab)
  tab.resize(390, 800)
  expect shape(tab) == phone and phone != laptop
  tab.resize(1280, 590)
  expect shape(tab) == laptop

  enter(tab, "Area of 2400–2500 m", "")
  wait(100ms)
  expect tab.is_visible("Bands are drawn alike until each has its area")
  expect tab.is_visible("Hatched bands are estimated")
  expect_readable(tab)
}
