// Works out all that follows from a plan. The screen and the saved files both show this.
import ./pages { Pagination }
import ./plan { Mm, Plan }
import ./shelf { Shelf }

pub data Book { pages: Pagination, spine: Mm }

// There's a book, and a slice of the shelf, for each of the plan's volumes.
pub data Layout { books: List<Book>, shelf: Shelf }

pub fn Layout.of(plan: Plan) -> Layout {
  claim result.books.size == plan.volumes.size
  claim every i, book in result.books {
    pages.is_paginated(book.pages, plan.volumes[i].stories, plan.binding)
      and book.spine.units * 2
        == book.pages.total * plan.binding.leaf_mm.units + 2 * plan.binding.covers_mm.units
  }

  claim result.shelf.covers(plan.picture.width) and result.shelf.slices.size == plan.volumes.size
  claim every i, slice in result.shelf.slices { slice.width == result.books[i].spine }
  claim every gap in result.shelf.gaps { gap.width == plan.binding.gap_mm }

  books = plan.volumes.map(volume => {
    pagination = pages.paginate(volume.stories, plan.binding)
    Book { pages: pagination, spine: pages.spine_width(pagination.total, plan.binding) }
  })

  spines = books.map(book => book.spine)
  Layout {
    books,
    shelf: Shelf.of(spines, plan.binding.gap_mm, plan.binding.spine_height_mm, plan.picture),
  }
}
