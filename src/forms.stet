// The forms that add to a plan and change it. All that the designer types is checked here.
import unicode
import ./plan {
  Area, Binding, Count, Lettering, Mm, Offset, Picture, Place, Plan, SectionSize, Story, Title,
  Volume,
}
import ./scaling { AreaFate, areas_follow_the_size }
import ./wording

pub type Subject =
  | new_story(Place)
  | story(Place)
  | new_volume(Size)
  | volume(Size)
  | new_area
  | area(Size)
  | options

pub table Field  | label: Str {
  title          | "Title"
  pages          | "Pages"
  name           | "Name"
  left           | "Left (px)"
  top            | "Top (px)"
  width          | "Width (px)"
  height         | "Height (px)"
  picture_width  | "Picture width (px)"
  picture_height | "Picture height (px)"
  section_pages  | "Pages in a section"
  front_pages    | "Pages before contents"
  entries        | "Entries per contents page"
  leaf           | "One leaf (mm)"
  covers         | "Both covers (mm)"
  gap            | "Gap between books (mm)"
  spine_height   | "Spine height (mm)"
  line_height    | "Title line height (mm)"
  letter_width   | "Title letter width (mm)"
  side_margin    | "Title side margin (mm)"
  end_margin     | "Title end margin (mm)"
  fewest_pages   | "Fewest pages in a book"
  most_pages     | "Most pages in a book"
  fold_margin    | "Fold margin (mm)"
}

pub data Entry { field: Field, text: Text = "" }
pub data Form { subject: Subject, heading: Text, entries: List<Entry>, mistake: Mistake? = none }
pub data Mistake { field: Field, message: Text }

// The plan as a form would leave it, and what the picture's size, if that's new, did to the areas.
pub data Change { plan: Plan, area_fate: AreaFate = :unaffected }

pub fn Form.new(subject: Subject, plan: Plan) -> Form {
  (heading, entries): (Str, List<Entry>) = match subject {
    :new_story(_) => ("Add a story", [Entry { field: :title }, Entry { field: :pages }])
    :story(place) => {
      story = plan.volumes[place.volume].stories[place.row]
      ("Edit the story", [entry(:title, story.title), entry(:pages, "{story.pages}")])
    }
    :new_volume(_) => ("Add a volume", [Entry { field: :title }])
    :volume(index) => ("Retitle the volume", [entry(:title, plan.volumes[index].title)])
    :new_area => ("Protect an area", area_fields.map(field => Entry { field }))
    :area(index) => ("Edit the area", area_entries(plan.picture.areas[index]))
    :options => ("Options", option_entries(plan))
  }

  Form { subject, heading, entries }
}

fn entry(field: Field, text: Str) -> Entry { Entry { field, text } }

const area_fields: List<Field> = [:name, :left, :top, :width, :height]

fn area_entries(area: Area) -> List<Entry> {
  [
    entry(:name, area.name),
    entry(:left, "{area.left}"),
    entry(:top, "{area.top}"),
    entry(:width, "{area.width}"),
    entry(:height, "{area.height}"),
  ]
}

fn option_entries(current: Plan) -> List<Entry> {
  (binding, lettering) = (current.binding, current.lettering)
  [
    entry(:title, current.title),
    entry(:picture_width, "{current.picture.width}"),
    entry(:picture_height, "{current.picture.height}"),
    entry(:section_pages, "{binding.section_pages}"),
    entry(:front_pages, "{binding.front_pages}"),
    entry(:entries, "{binding.entries_per_contents_page}"),
    entry(:leaf, wording.number(binding.leaf_mm)),
    entry(:covers, wording.number(binding.covers_mm)),
    entry(:gap, wording.number(binding.gap_mm)),
    entry(:spine_height, wording.number(binding.spine_height_mm)),
    entry(:line_height, wording.number(lettering.line_height_mm)),
    entry(:letter_width, wording.number(lettering.letter_width_mm)),
    entry(:side_margin, wording.number(lettering.side_margin_mm)),
    entry(:end_margin, wording.number(lettering.end_margin_mm)),
    limit_entry(:fewest_pages, binding.fewest_pages),
    limit_entry(:most_pages, binding.most_pages),
    entry(:fold_margin, wording.number(current.fold_margin_mm)),
  ]
}

fn limit_entry(field: Field, limit: Count?) -> Entry {
  if limit is some(pages) { entry(field, "{pages}") } else { Entry { field } }
}

// Fails with the first mistake.
pub fn Form.applied_to(self, take plan: Plan) -> Change {
  // Only an area's own form changes what it marks, unless the picture takes another shape or only
  // one side changes. Then it stays at its pixels.
  claim if succeeds and @subject is not :new_area | :area(_) {
    areas_follow_the_size(old plan.picture, result.plan.picture)
  }

  match @subject {
    :new_story(place) => plan.volumes[place.volume].stories.insert(place.row, @story())
    :story(place) => {
      edit story = plan.volumes[place.volume].stories[place.row]
      story = Story { ..@story(), is_pinned: story.is_pinned }
    }
    :new_volume(index) => plan.volumes.insert(index, Volume { title: @title(:title) })
    :volume(index) => plan.volumes[index].title = @title(:title)
    :new_area => plan.picture.areas.push(@area(plan.picture))
    :area(index) => plan.picture.areas[index] = @area(plan.picture)
    :options => return @options_applied_to(plan)
  }

  Change { plan }
}

// The fields are read from the top of the form down, so that the first mistake is the one that's
// reported. That puts the lettering between the binding's measurements and its page limits.
fn Form.options_applied_to(self, take plan: Plan) -> Change {
  claim if succeeds { areas_follow_the_size(old plan.picture, result.plan.picture) }

  title = @title(:title)
  (picture, area_fate) = @picture(plan.picture)
  section_pages = @section_size(:section_pages)
  front_pages = @offset(:front_pages)
  entries_per_contents_page = @count(:entries)
  leaf_mm = @millimetres(:leaf, 0.001, 10)
  covers_mm = @length(:covers)
  gap_mm = @length(:gap)
  spine_height_mm = @extent(:spine_height)
  lettering = @lettering()
  (fewest_pages, most_pages) = @page_limits()
  fold_margin_mm = @length(:fold_margin)

  binding = Binding {
    section_pages,
    front_pages,
    entries_per_contents_page,
    leaf_mm,
    covers_mm,
    gap_mm,
    spine_height_mm,
    fewest_pages,
    most_pages,
  }

  Change { plan: Plan { ..plan, title, binding, lettering, picture, fold_margin_mm }, area_fate }
}

fn Form.story(self) -> Story { Story { title: @title(:title), pages: @count(:pages) } }

fn Form.area(self, picture: Picture) -> Area {
  area = Area {
    name: @title(:name),
    left: @offset(:left),
    top: @offset(:top),
    width: @count(:width),
    height: @count(:height),
  }

  if area.left + area.width > picture.width {
    fail Mistake { field: :width, message: "The picture is only {picture.width} px wide." }
  }

  if area.top + area.height > picture.height {
    fail Mistake { field: :height, message: "The picture is only {picture.height} px high." }
  }

  area
}

fn Form.picture(self, take before: Picture) -> (Picture, AreaFate) {
  claim if succeeds { areas_follow_the_size(before, result.0) }

  (width, height) = (@count(:picture_width), @count(:picture_height))
  fate = AreaFate.of(before, width, height)
  if fate is :scaled { return (scaling.scaled(before, width, height), fate) }

  for area in before.areas {
    if area.left + area.width > width { fail must_be(:picture_width, "enough to hold {area.name}") }
    if area.top + area.height > height {
      fail must_be(:picture_height, "enough to hold {area.name}")
    }
  }

  (Picture { width, height, areas: before.areas }, fate)
}

fn Form.lettering(self) -> Lettering {
  Lettering {
    line_height_mm: @extent(:line_height),
    letter_width_mm: @extent(:letter_width),
    side_margin_mm: @length(:side_margin),
    end_margin_mm: @length(:end_margin),
  }
}

fn Form.page_limits(self) -> (Count?, Count?) {
  (fewest_pages, most_pages) = (@limit(:fewest_pages), @limit(:most_pages))
  if not plan.are_in_order(fewest_pages, most_pages) {
    fail must_be(:fewest_pages, "no more than the most")
  }

  (fewest_pages, most_pages)
}

fn Form.typed(self, field: Field) -> Str {
  found = @entries.first_where(each => each.field == field) else panic("the form has no {field}")
  unicode.trim(found.text)
}

fn must_be(field: Field, what: Str) -> Mistake {
  Mistake { field, message: "{field.label} must be {what}." }
}

fn Form.title(self, field: Field) -> Title {
  Title.of(Text(@typed(field))) else fail must_be(field, "one line of text, and not blank")
}

fn Form.count(self, field: Field) -> Count { @whole_number(field, 1, 1_000_000) }
fn Form.offset(self, field: Field) -> Offset { @whole_number(field, 0, 1_000_000) }
fn Form.length(self, field: Field) -> plan.Length { @millimetres(field, 0, 10_000) }
fn Form.extent(self, field: Field) -> plan.Extent { @millimetres(field, 0.001, 10_000) }

fn Form.section_size(self, field: Field) -> SectionSize {
  SectionSize.of(@count(field)) else fail must_be(field, "even")
}

fn Form.limit(self, field: Field) -> Count? {
  if @typed(field).is_empty() { none } else { @count(field) }
}

fn Form.whole_number(self, field: Field, low: Int, high: Int) -> Int {
  if @typed(field).to_int() is some(number) and low <= number <= high { return number }
  fail must_be(field, "a whole number from {low} to {high}")
}

fn Form.millimetres(self, field: Field, low: Mm, high: Mm) -> Mm {
  if Mm.read(@typed(field)) is some(length) and low <= length <= high { return length }
  fail must_be(field, "from {wording.number(low)} to {wording.number(high)}, with up to 3 decimals")
}
