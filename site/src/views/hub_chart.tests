import test_tabs { css, open_tab }
import ../steps { is_to_scale }

with test_tabs

test "centering a candidate shows the bundles that arrive and leave" {
  tab = open_tab("/")
  tab.click("Sofia Reyes")
  expect tab.texts(css(".arriving b")) == ["1,948", "288", "600"]
  expect tab.texts(css(".arriving small")) == ["after round 2", "after round 3"]
  expect tab.texts(css(".arriving button")) == ["Jun Tanaka", "Erik Lind"]
  expect tab.texts(css(".leaving b")) == ["1,786", "621", "429"]
  expect tab.texts(css(".leaving button")) == ["Imani Okafor", "Victor Hale", "Exhausted"]
  expect tab.texts(css(".title b, .ending")) == ["2,836", "Eliminated in round 4"]
  expect tab.texts(css(".history b")) == ["1,948", "1,948", "2,236", "2,836"]
  expect tab.is_visible(
    "Sofia Reyes started third with 1,948 first choices, and gained 888 votes from transfers."
  )
}

test "a neighbor can be centered in turn, and nothing leaves those who reach the end" {
  tab = open_tab("/")
  tab.click(css(".pile-label[data-round='2']", text: "1,948 Sofia Reyes"))
  tab.click("Center Imani Okafor")
  expect tab.texts(css(".title b, .ending")) == ["5,710", "Won in round 5"]
  expect tab.is_visible("No ballots left this pile.")
  tab.click("Victor Hale")
  expect tab.texts(css(".title b, .ending")) == ["5,386", "Finished second"]
}

test "the exhausted pile can be centered too" {
  tab = open_tab("/")
  tab.click("Exhausted")
  expect tab.texts(css(".arriving b")) == ["74", "160", "241", "429"]
  expect tab.has_text(css(".story"), "904 ballots, or 7.5% of the valid ones")
}

test "a bundle followed from the center leads back there" {
  tab = open_tab("/")
  tab.click("Jun Tanaka")
  tab.press_in("160 ballots from Jun Tanaka with no choice left", "enter")
  expect tab.texts(css(".marked b")) == ["89", "71"]
  tab.click("Stop following")
  expect tab.texts(css(".title span")) == ["Jun Tanaka"]
  tab.click("Whole count")
  expect tab.is_visible("Imani Okafor wins")
}

test "the centered pile and its history are drawn to scale" {
  tab = open_tab("/")
  tab.click("Sofia Reyes")
  ends = tab.bounding_boxes(css(".hub path:not(.transfer)"))
  expect is_to_scale(ends.map(it => it.height), [1948, 1948, 288, 288, 600, 600, 1786, 621, 429])
  expect ends[0].x < ends[1].x < ends[6].x

  bars = tab.bounding_boxes(css(".history .fill"))
  goals = tab.bounding_boxes(css(".history .goal")).map(it => it.x + it.width - bars[0].x)
  expect is_to_scale(bars.map(it => it.width) + goals, [
    1948, 1948, 2236, 2836, 6001, 5964, 5884, 5763,
  ])
}
