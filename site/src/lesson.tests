import test_tabs { css }
import ./helpers { open_canyon }
import ./vocabulary

test "the examples do what the lesson says on every layout" {
  for layout in Layout.all {
    (left, right, both) = examples(layout)
    expect [left, right, both].all(word => vocabulary.words.has(word))
    expect left.bytes.all(letter => layout.side_of(letter) == :left)
    expect right.bytes.all(letter => layout.side_of(letter) == :right)
    for at in 1..both.size {
      expect layout.side_of(both[at - 1]) != layout.side_of(both[at])
    }
  }
}

test "an example is previewed, and the lesson goes once a word is played" with test_tabs {
  tab = open_canyon()
  tab.click("moon spins the other")
  expect tab.value("Your word") == "moon" and tab.is_visible(css("aside"))
  tab.press("enter")
  expect not tab.is_visible(css("aside"))
}
