import test_tabs { css, open_tab }

with test_tabs

test "the sample opens with its trickle, its garden and its gaps already found" {
  tab = open_tab("/")
  tab.click("Try a sample season")
  expect tab.texts(css(".breakdown td .legend"))
    == ["Steady trickle", "Garden watering", "Unexplained", "Gap in readings"]
  expect tab.count(css(".plot .vacant")) == 5
  tab.click("Taken apart")
  expect tab.texts(css(".lane .name")) == tab.texts(css(".breakdown td .legend"))
}
