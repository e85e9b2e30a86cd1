import test_tabs { css, open_tab, wait }
import ../steps { piles_in }

with test_tabs

test "the chart labels each round's piles, with the leader first" {
  tab = open_tab("/")
  expect piles_in(tab, 4)
    == ["4,765 Victor Hale", "3,924 Imani Okafor", "2,836 Sofia Reyes", "475 Exhausted"]
  expect piles_in(tab, 5) == ["5,710 Imani Okafor", "5,386 Victor Hale", "904 Exhausted"]
}

const reyes_to_okafor = "[aria-label='1,786 ballots from Sofia Reyes to Imani Okafor']"

test "a bundle is drawn to scale, from its sender's pile into its receiver's" {
  tab = open_tab("/")
  pixels_per_ballot = 320.0 / 12_000.0
  stripe = tab.bounding_box(css("{reyes_to_okafor} .stripe"))
  ribbon = tab.bounding_box(css("{reyes_to_okafor} .transfer"))
  okafor = tab.bounding_box(css(".pile-label", text: "5,710 Imani Okafor"))
  reyes = tab.bounding_box(css(".pile-label", text: "2,836 Sofia Reyes"))
  expect (stripe.height - 1786.0 * pixels_per_ballot).abs() < 0.5
  expect (stripe.x - okafor.x).abs() < 1.0
  expect (stripe.y - (okafor.y + okafor.height) - 3924.0 * pixels_per_ballot).abs() < 2.0
  expect (ribbon.y + ribbon.height - (reyes.y + reyes.height) - stripe.height).abs() < 2.0

  wait(1s)
  tab.click(css("{reyes_to_okafor} .stripe"))
  expect tab.texts(css(".finishes b")) == ["1,786"]
}

test "on a phone, the winner's name isn't cut short" {
  tab = open_tab("/")
  width = each(320, 360, 375, 414)
  tab.resize(width, 800)
  tab.reload()
  name = css(".pile-label:has([aria-label=Wins]) .name")
  (box, chart) = (tab.bounding_box(name), tab.bounding_box(css("#flow")))
  expect not tab.overflows_horizontally(css(".pile-label.color-1 .name"))
  expect box.x + box.width <= chart.x + chart.width + 0.5
  expect width < 375 or not tab.overflows_horizontally(css("#flow"))
}

test "each round marks who went out, or won" {
  tab = open_tab("/")
  expect tab.texts(css(".pile-label:has([aria-label=Eliminated]) .name"))
    == ["Mae Brandt", "Jun Tanaka", "Erik Lind", "Sofia Reyes"]
  expect tab.texts(css(".pile-label:has([aria-label=Wins]) .name")) == ["Imani Okafor"]
}
