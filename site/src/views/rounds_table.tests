import test_tabs { open_tab }
import ../steps { rows }

with test_tabs

test "the table has every figure, and each round adds up to the valid ballots" {
  expect rows(open_tab("/")) == [
    "Imani Okafor | 3,105 | +92 3,197 | +541 3,738 | +186 3,924 | +1,786 5,710",
    "Victor Hale | 3,907 | +218 4,125 | 4,125 | +640 4,765 | +621 5,386",
    "Sofia Reyes | 1,948 | 1,948 | +288 2,236 | +600 2,836 | out",
    "Erik Lind | 1,377 | +167 1,544 | +123 1,667 | out | out",
    "Jun Tanaka | 983 | +129 1,112 | out | out | out",
    "Mae Brandt | 680 | out | out | out | out",
    "Exhausted | 0 | +74 74 | +160 234 | +241 475 | +429 904",
    "with no choice left | 0 | +74 74 | +160 234 | +241 475 | +429 904",
    "Total | 12,000 | 12,000 | 12,000 | 12,000 | 12,000",
  ]
}

test "while a bundle is followed, the table has only its ballots" {
  tab = open_tab("/")
  tab.press_in("167 ballots from Mae Brandt to Erik Lind", "enter")
  expect rows(tab).last_items(3) == [
    "Exhausted | 0 | 0 | 0 | 0 | +167 167",
    "with no choice left | 0 | 0 | 0 | 0 | +167 167",
    "Total | 167 | 167 | 167 | 167 | 167",
  ]
}
