// Shows where a paragraph is in a text whose paragraphs are in order.
part of books

proof fn is_one_run(text: [Word], number: Int, start: Int, end: Int) {
  require 0 <= start <= end <= text.size
  require every i in 0..start { text[i].paragraph.number < number }
  require every i in start..end { text[i].paragraph.number == number }
  require every i in end..text.size { text[i].paragraph.number > number }
  claim start == paragraph_start(text, number) and text[start..end] == paragraph_in(text, number)

  prove text == text[..start] + text[start..end] + text[end..]

  filter_none(text[..start], word => word.paragraph.number == number)
  filter_all(text[start..end], word => word.paragraph.number == number)
  filter_none(text[end..], word => word.paragraph.number == number)
}
