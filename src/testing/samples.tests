// Plans for tests: small ones to work out by hand, generated ones, and large ones to search.
import ../plan { Area, Binding, Picture, Place, Plan, Story, Volume }
import ./sample_set { sample_plan }

// Its books have 96, 208 and 96 pages, and are 10, 15.6 and 10 mm thick. With two gaps that's 40
// mm, so a millimetre is 100 of the picture's pixels.
pub fn three_volumes() -> Plan {
  Plan {
    title: "Tales",
    binding: Binding { leaf_mm: 0.1, covers_mm: 5.2, gap_mm: 2.2, spine_height_mm: 100 },
    lettering: plan.Lettering {
      line_height_mm: 6,
      letter_width_mm: 4,
      side_margin_mm: 1,
      end_margin_mm: 10,
    },
    picture: Picture {
      width: 4000,
      height: 10_000,
      areas: [Area { name: "Moon", left: 1300, top: 1000, width: 1000, height: 3000 }],
    },
    volumes: [
      Volume {
        title: "Early",
        stories: [Story { title: "Ash", pages: 31 }, Story { title: "Birch", pages: 50 }],
      },
      Volume { title: "Middle", stories: [Story { title: "Cedar", pages: 200 }] },
      Volume {
        title: "Late",
        stories: [Story { title: "Damson", pages: 9 }, Story { title: "Elm", pages: 80 }],
      },
    ],
  }
}

// The same books under a taller picture, which loses its top 2000 rows. The gaps are at columns
// 1000 to 1220 and 2780 to 3000.
pub fn every_kind_of_cut() -> Plan {
  areas: List<Area> = [
    Area { name: "Sky", left: 500, top: 0, width: 3000, height: 3000 },
    Area { name: "Star", left: 3700, top: 1999, width: 300, height: 1001 },
    Area { name: "Ship", left: 1300, top: 6000, width: 1000, height: 2000 },
    Area { name: "Sea", left: 0, top: 10_000, width: 4000, height: 2000 },
    Area { name: "Gull", left: 2900, top: 4000, width: 50, height: 100 },
  ]

  Plan { ..three_volumes(), picture: Picture { width: 4000, height: 12_000, areas } }
}

type Pages = Int where 1 <= it <= 400
type Column = Int where 0 <= it < 60
type Row = Int where 0 <= it < 40
type Millimetres = Int where 1 <= it <= 100
type Margin = plan.Mm where 0 <= it <= 10
type Lengths = List<Pages> where it.size <= 5
type LaterVolumes = List<Lengths> where it.size <= 4
type Corners = List<((Column, Row), (Column, Row))> where it.size <= 5

// What a test generates in place of a Plan. The picture is so small that areas often overlap, cross
// several gaps, fall into one or reach the head. Titles and names are all different.
pub data Sketch {
  first: Lengths,
  later: LaterVolumes,
  corners: Corners,
  gap: Column,
  spine_height: Millimetres,
  fewest: Pages? = none,
  // How far the most pages are above the fewest.
  leeway: Pages? = none,
  fold_margin: Margin? = none,
}

pub fn Sketch.plan(self) -> Plan {
  var volumes = List<Volume>(), areas = List<Area>()
  for index, lengths in [@first] + @later {
    stories = List.filled_by(lengths.size, row => Story {
      title: "Tale {index + 1}.{row + 1}",
      pages: lengths[row],
    })

    volumes.push(Volume { title: "Book{" I".repeat(index + 1)}", stories })
  }

  for index, (a, b) in @corners {
    areas.push(Area {
      name: "Area {index + 1}",
      left: min(a.0, b.0),
      top: min(a.1, b.1),
      width: (Int(a.0) - b.0).abs() + 1,
      height: (Int(a.1) - b.1).abs() + 1,
    })
  }

  Plan {
    title: "Sketch",
    binding: Binding {
      entries_per_contents_page: 2,
      gap_mm: plan.Mm(@gap),
      spine_height_mm: plan.Mm(@spine_height),
      fewest_pages: @fewest.map(pages => plan.Count(pages)),
      most_pages: @leeway.map(pages => plan.Count((@fewest else 1) + pages - 1)),
    },
    lettering: plan.Lettering { end_margin_mm: 1 },
    picture: Picture { width: 60, height: 40, areas },
    fold_margin_mm: @fold_margin else 0,
    volumes,
  }
}

// The set in sample/.
pub fn sea_stories() -> Plan { Plan.from_json(sample_plan) }

// Ten volumes of twelve stories, with six areas that are all cut.
pub fn ten_books() -> Plan {
  volumes = List.filled_by(10, i => Volume {
    title: "Book {i + 1}",
    stories: List.filled_by(12, row => {
      number = 12 * i + row + 1
      Story { title: "Story {number}", pages: 10 + 37 * number % 71 }
    }),
  })

  areas = [450, 1050, 2250, 2850, 4050, 5250].map(left => {
    Area { name: "At {left}", left, top: 1000, width: 300, height: 300 }
  })

  Plan {
    title: "Ten Books",
    binding: Binding { fewest_pages: 320, most_pages: 800 },
    picture: Picture { width: 6000, height: 3600, areas },
    volumes,
  }
}

// The same, with every story in the first volume. A search soon finds an arrangement, and never
// finishes.
pub fn one_heap() -> Plan {
  var plan = ten_books()
  stories = plan.volumes.flat_map(volume => volume.stories)
  for edit volume in plan.volumes { volume.stories.clear() }
  plan.volumes[0].stories = stories
  plan
}

// three_volumes(), with Ash at the top of this volume.
pub fn with_first_story_in(volume: Size) -> Plan {
  var plan = three_volumes()
  plan.move_story(Place {}, Place { volume })
  plan
}
