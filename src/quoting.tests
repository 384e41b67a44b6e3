import random
import ./drawing { all_different, drawn_book, drawn_changes, with_room }
import ./models { moved_words }
import ./planning
import ./samples { all_fitted, one_up, shown_book, text_of, wide_layout }

test "words that are only quoted aren't pushed overleaf by words added before them" {
  grown = (1, "aaa bbb ccc ddd", "xxx yyy zzz aaa bbb ccc dxd")
  expect shown_book(all_fitted(3, ["aaa bbb ccc | ddd", "*p q / r s"], [grown]).pages)
    == "xxx yyy zzz / aaa bbb ccc | dxd / p q / r s"
}

test "words that are only quoted aren't pulled back by a cut before them" {
  cut = (1, "aaa bbb ccc ddd eee fff ggg hhh iii", "ddd eee fff ggg hhh ixi")
  expect shown_book(all_fitted(3, ["aaa bbb ccc / ddd eee fff | ggg hhh iii / jjj"], [cut]).pages)
    == "ddd eee fff | ggg hhh ixi / jjj"
}

test "a word that could be kept from either page is kept beside its neighbor" {
  later = (1, "we the cat ran the dog sat", "us the dog sits")
  expect shown_book(all_fitted(3, ["we the cat / ran | the dog sat"], [later]).pages)
    == "us | the dog / sits"
  earlier = (1, "a big dog bit dog one", "my big dog two")
  expect shown_book(all_fitted(3, ["a big dog | bit dog one"], [earlier]).pages)
    == "my big dog | two"
}

test "on pages with room, every word that's kept stays on its page" (seed: u64) {
  var rng = random.new(seed)
  for _ in 0..10 {
    book = with_room(drawn_book(edit rng, wide_layout(), all_different, 6))
    drafts = drawn_changes(edit rng, all_different, text_of(book), most: 20)
    result = planning.plan(wide_layout(), one_up, book, drafts)
    expect result.made.size == drafts.size and moved_words(book, result.pages) == []
  }
}
