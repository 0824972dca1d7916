// What the designer decides: the stories in each volume, the paper, the lettering and the picture.
// Everything that follows from those is worked out elsewhere, and never stored.
import json { Json }
import unicode

// Millimetres, exact to a thousandth.
pub type Mm = Decimal(3)

// These ranges are far beyond any real book. They're here so that the arithmetic can't overflow.
pub type Length = Mm where 0 <= it <= 10_000
pub type Extent = Mm where 0 < it <= 10_000
pub type Caliper = Mm where 0 < it <= 10
pub type Count = Int where 1 <= it <= 1_000_000
pub type Offset = Int where 0 <= it <= 1_000_000

// A section is folded from whole leaves, and a leaf has two pages.
pub type SectionSize = Int
  where 2 <= it <= 1_000_000 and it % 2 == 0, "must be an even number from 2 to 1000000"

pub type Title = Text where is_title(it), "must be one line of text, and not blank"

fn is_title(text: Str) -> Bool {
  not unicode.trim(text).is_empty() and not text.char_list().any(char => char.is_unsafe_to_print())
}

// A pinned story stays in its volume.
pub data Story { title: Title, pages: Count, is_pinned: Bool = false }

pub Story is Json { omits_defaults = true }

pub data Volume is Json { title: Title, stories: List<Story> = [] }

pub data Binding is Json {
  section_pages: SectionSize = 16,
  // The half title, title page and so on, which come before the contents.
  front_pages: Offset = 4,
  entries_per_contents_page: Count = 24,
  leaf_mm: Caliper = 0.11,
  // Both covers together.
  covers_mm: Length = 5,
  // Between one book and the next on the shelf.
  gap_mm: Length = 2,
  spine_height_mm: Extent = 198,
  // What the binder can make, both included. None means that there's no limit.
  fewest_pages: Count? = none,
  most_pages: Count? = none,
} where are_in_order(fewest_pages, most_pages), "fewest_pages is above most_pages"

pub fn are_in_order(fewest: Count?, most: Count?) -> Bool {
  not (fewest is some(low) and most is some(high) and low > high)
}

pub data Lettering is Json {
  line_height_mm: Extent = 8,
  letter_width_mm: Extent = 4,
  // Kept clear along each side of a spine, and at its head and its foot.
  side_margin_mm: Length = 3,
  end_margin_mm: Length = 20,
}

// A protected area, in the picture's pixels, measured from its top left corner.
pub data Area is Json { name: Title, left: Offset, top: Offset, width: Count, height: Count }

pub data Picture is Json { width: Count = 3000, height: Count = 2400, areas: List<Area> = [] }
  where areas.all(area => area.left + area.width <= width and area.top + area.height <= height),
    "a protected area is outside the picture"

pub data Plan {
  title: Title,
  binding: Binding = Binding {},
  lettering: Lettering = Lettering {},
  picture: Picture = Picture {},
  // Kept clear between a protected area and each fold of its spine.
  fold_margin_mm: Length = 0,
  volumes: List<Volume>,
} where volumes.size >= 1, "a set needs at least one volume"

// A fold margin of 0 is left out of plan.json, and a file that gives none has a margin of 0.
pub Plan is Json {
  is_saved = true
  omits_defaults = true
}

pub fn Plan.new() -> Plan {
  Plan { title: "Collected Works", volumes: [Volume { title: "Untitled" }] }
}

// A misspelled setting is refused, since skipping it would quietly give wrong measurements.
pub fn Plan.from_json(bytes: [u8]) -> Plan { json.decode_strict<Plan>(bytes) }

pub fn Plan.to_json(self) -> Text { json.pretty(json.encode(self)) + "\n" }

// A row in one volume's list of stories.
pub data Place { volume: Size = 0, row: Size = 0 }

pub fn Plan.has_story_at(self, place: Place) -> Bool {
  place.volume < @volumes.size and place.row < @volumes[place.volume].stories.size
}

pub spec fn copies(story: Story, volumes: [Volume]) -> Int {
  volumes.sum(volume => volume.stories.count(other => other == story))
}

spec fn without(stories: [Story], row: Int) -> [Story] { stories[..row] + stories[row + 1..] }

// Whether the story at `from` is now at `to`, all the others have kept their volumes and their
// order, and nothing else has changed.
pub spec fn is_move(before: Plan, after: Plan, from: Place, to: Place) -> Bool {
  after.volumes.size == before.volumes.size
    and after.volumes[to.volume].stories[to.row] == before.volumes[from.volume].stories[from.row]
    and (every i in 0..after.volumes.size {
      (was, now) = (before.volumes[i].stories, after.volumes[i].stories)
      (if i == to.volume { without(now, to.row) } else { now })
        == (if i == from.volume { without(was, from.row) } else { was })
    })
    and (every i, volume in after.volumes { volume.title == before.volumes[i].title })
    and after == Plan { ..before, volumes: after.volumes }
}

// Takes a story out of its volume, and puts it in so that it ends up at `to`.
pub fn Plan.move_story(edit self, from: Place, to: Place) {
  require from.volume < @volumes.size and from.row < @volumes[from.volume].stories.size
  require to.volume < @volumes.size and to.row <= @volumes[to.volume].stories.size
  require to.volume != from.volume or to.row < @volumes[to.volume].stories.size

  // No story is lost, doubled or changed.
  claim every story: Story { copies(story, @volumes) == copies(story, old @volumes) }

  claim is_move(old self, self, from, to)

  story = @volumes[from.volume].stories.remove(from.row)
  @volumes[to.volume].stories.insert(to.row, story)
}
