import ./samples { small_layout }

const first = Paragraph { number: 1, kind: :prose }

expect split(" one\ttwo\r\n three ") == ["one", "two", "three"]
expect split("5\u{a0}km away") == ["5\u{a0}km", "away"]
expect split("አበበ፡በሶ፡በላ።ጫላ ጩቤ") == ["አበበ፡", "በሶ፡", "በላ።", "ጫላ", "ጩቤ"]
expect split("በ2፡30 መጣ፡፡»") == ["በ2፡30", "መጣ፡፡»"]
expect split("አለ፡«ና ፩፣፪፣፫") == ["አለ፡«ና", "፩፣፪፣፫"]
expect split("አለ፡ «ና ፩፣ ፪፣ ፫") == ["አለ፡", "«ና", "፩፣", "፪፣", "፫"]

test "a word ends at each mark from ፡ to ፨ that a letter follows" {
  (mark, letter) = (each("፡", "።", "፣", "፤", "፥", "፦", "፧", "፨"), each("ለ", "a"))
  expect split("ሁ{mark}{letter}").join(" ") == "ሁ{mark} {letter}"
  expect split("ሁ{mark}{each("", "፩", "2", "«", "።")}").size == 1
}

// These come just before and after the marks in Unicode.
expect split("ሁ፠ለ፩መ") == ["ሁ፠ለ፩መ"]

test "a word is as wide as its characters, however many bytes they take" {
  layout = Layout { ..small_layout(), widths: Map.of_pairs([("ሰ", 11), ("ላ", 13), ("ም", 17)]) }
  expect measure(layout, "ሰላም ላም", first).map(word => word.width) == [41, 30]
}

test "text that can't be set is refused" {
  layout = Layout { ..small_layout(), line_width: 30 }
  expect joined(measure(layout, "a  abc", first)) == "a abc"
  expect measure(layout, "a abcd", first) fails :too_wide(2)
  expect measure(layout, "aሀ", first) fails :no_width('ሀ')
  expect measure(layout, " \n", first) fails :blank
}
