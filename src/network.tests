import system { FakeDisk }
import ./model { Edit, Model, new_pool }

with Fs, Disk, FileInfo, FileControl = FakeDisk.new()

test "edits agree with a model, before and after a commit" (edits: List<Edit>) {
  var pages = new_pool(), expected = Model {}
  for change in edits {
    expected.apply(edit pages, change)
    expected.expect_same(edit pages)
  }

  expect pages.commit() is :finished
  var reopened = pool.open("store", :reading)
  expected.expect_same(edit reopened)
}

test "a complete network splits down to one junction a page, and can be taken apart" {
  var pages = new_pool(), expected = Model {}
  for from in u64(0)..16 {
    for to in u64(0)..16 { expected.apply(edit pages, :road(from, to, 1)) }
    expected.expect_same(edit pages)
  }

  for id in u64(0)..16 {
    expected.apply(edit pages, :remove_junction(id))
    expected.expect_same(edit pages)
  }
}

test "a junction takes roads until it fills a page" {
  var pages = new_pool()
  for to in u64(1)..=24 { set_road(edit pages, 0, to, 1) }
  set_road(edit pages, 1, 0, 1)
  expect read_page(edit pages, locate(edit pages, 0)).bytes() == 500
  expect set_road(edit pages, 2, 0, 1) fails Refusal.too_many_roads(0)
}

test "roads that meet nothing share a page" {
  var pages = new_pool()
  for from in u64(0)..10 by 2 { set_road(edit pages, from, from + 1, 1) }
  expect locate(edit pages, 0) == locate(edit pages, 9)
}
