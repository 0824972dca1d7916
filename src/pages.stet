// Numbers a volume's pages. Page 1 is a right-hand page, and so is every odd one.
import ./plan { Binding, Mm, Story }

// The first and last pages of something, both included.
pub data PageRange { first: Int, last: Int }

pub data Pagination {
  contents: PageRange,
  stories: List<PageRange>,
  // With the blank pages that fill the last section.
  total: Int,
}

fn next_right_hand_page(after: Int) -> Int {
  if after % 2 == 0 { after + 1 } else { after + 2 }
}

// Whether the pages start on the right, and at most one blank page after `previous`.
spec fn follows(range: PageRange, previous: Int) -> Bool {
  range.first % 2 == 1 and previous < range.first <= previous + 2
}

// Whether these pages have room to list every story, and the last of them is needed. An empty
// volume still has one.
spec fn is_just_enough(contents: PageRange, stories: Int, entries_per_page: Int) -> Bool {
  pages = contents.last - contents.first + 1
  pages >= 1
    and pages * entries_per_page >= stories
    and (pages == 1 or (pages - 1) * entries_per_page < stories)
}

pub spec fn is_paginated(pages: Pagination, stories: [Story], binding: Binding) -> Bool {
  ranges = pages.stories
  last_printed = if ranges.size == 0 { pages.contents.last } else { ranges[ranges.size - 1].last }
  ranges.size == stories.size
    and follows(pages.contents, binding.front_pages)
    and is_just_enough(pages.contents, stories.size, binding.entries_per_contents_page)
    // Every story is whole, and starts on the first right-hand page that's free.
    and every i in 0..ranges.size {
      ranges[i].last - ranges[i].first + 1 == stories[i].pages
        and follows(ranges[i], if i == 0 { pages.contents.last } else { ranges[i - 1].last })
    }
    // The book is whole sections, and the last of them is needed.
    and pages.total % binding.section_pages == 0
    and last_printed <= pages.total < last_printed + binding.section_pages
}

// No two stories share a page, and none runs into the contents or off the end of the book.
pub spec fn has_no_overlap(pages: Pagination) -> Bool {
  every i in 0..pages.stories.size {
    pages.contents.last < pages.stories[i].first
      and pages.stories[i].last <= pages.total
      and every j in 0..i { pages.stories[j].last < pages.stories[i].first }
  }
}

pub fn paginate(stories: [Story], binding: Binding) -> Pagination {
  claim is_paginated(result, stories, binding)
  claim has_no_overlap(result)

  contents_pages = max(stories.size.ceil_div(binding.entries_per_contents_page), 1)
  contents_start = next_right_hand_page(binding.front_pages)
  contents = PageRange { first: contents_start, last: contents_start + contents_pages - 1 }

  var ranges = List<PageRange>(), last = contents.last
  for story in stories {
    first = next_right_hand_page(last)
    last = first + story.pages - 1
    ranges.push(PageRange { first, last })
  }

  Pagination { contents, stories: ranges, total: last.round_up(binding.section_pages) }
}

// The blank pages at the back, which a longer story could use without making the book thicker.
pub fn Pagination.spare(self) -> Int { @total - (@stories.last() else @contents).last }

pub spec fn is_within_limits(pages: Int, binding: Binding) -> Bool {
  (if binding.fewest_pages is some(fewest) { fewest <= pages })
    and (if binding.most_pages is some(most) { pages <= most })
}

// How many pages a book has above the most that it may. It's negative if the book has too few.
pub fn excess(pages: Int, binding: Binding) -> Int {
  claim (result == 0) == is_within_limits(pages, binding)
  claim if result < 0 {
    binding.fewest_pages is some(fewest) and pages - result == fewest
  }

  claim if result > 0 { binding.most_pages is some(most) and pages - result == most }

  if binding.fewest_pages is some(fewest) and pages < fewest { return pages - fewest }
  if binding.most_pages is some(most) and pages > most { return pages - most }
  0
}

pub fn spine_width(pages: Int, binding: Binding) -> Mm {
  leaves = pages / 2
  Mm(binding.leaf_mm) * leaves + binding.covers_mm
}
