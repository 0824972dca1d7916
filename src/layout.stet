// Works out all that follows from a plan. The screen and the saved files both show this.
import ./pages { Pagination }
import ./plan { Mm, Plan }

pub data Book { pages: Pagination, spine: Mm }

// There's a book for each of the plan's volumes.
pub data Layout { books: List<Book> }

pub fn Layout.of(plan: Plan) -> Layout {
  claim result.books.size == plan.volumes.size
  claim every i, book in result.books {
    pages.is_paginated(book.pages, plan.volumes[i].stories, plan.binding)
      and book.spine.units * 2
        == book.pages.total * plan.binding.leaf_mm.units + 2 * plan.binding.covers_mm.units
  }

  books = plan.volumes.map(volume => {
    pagination = pages.paginate(volume.stories, plan.binding)
    Book { pages: pagination, spine: pages.spine_width(pagination.total, plan.binding) }
  })

  Layout { books }
}
