{
  "title": "Collected Sea Stories",
  "binding": {
    "section_pages": 32,
    "front_pages": 4,
    "entries_per_contents_page": 24,
    "leaf_mm": 0.15,
    "covers_mm": 6,
    "gap_mm": 2,
    "spine_height_mm": 160
  },
  "lettering": {
    "line_height_mm": 12,
    "letter_width_mm": 5.5,
    "side_margin_mm": 4,
    "end_margin_mm": 12
  },
  "picture": {
    "width": 3000,
    "height": 2200,
    "areas": [
      { "name": "Moon", "left": 130, "top": 330, "width": 360, "height": 360 },
      { "name": "Ship", "left": 690, "top": 760, "width": 520, "height": 720 },
      { "name": "Whale", "left": 1560, "top": 1560, "width": 520, "height": 420 },
      { "name": "Lighthouse", "left": 2620, "top": 480, "width": 260, "height": 960 }
    ]
  },
  "volumes": [
    {
      "title": "Harbour Lights",
      "stories": [
        { "title": "The Pilot's Daughter", "pages": 84 },
        { "title": "Low Water", "pages": 47 },
        { "title": "A Berth for the Winter", "pages": 112 },
        { "title": "Tar and Feathers", "pages": 39 },
        { "title": "The Chandler's Book", "pages": 126 },
        { "title": "Slack Tide", "pages": 61 }
      ]
    },
    {
      "title": "The Long Swell",
      "stories": [
        { "title": "Ninety Days Out", "pages": 173 },
        { "title": "The Second Mate", "pages": 88 },
        { "title": "Salt Horse", "pages": 35 },
        { "title": "A Following Sea", "pages": 141 },
        { "title": "Doldrums", "pages": 97 },
        { "title": "Crossing the Line", "pages": 52 }
      ]
    },
    {
      "title": "Whalers",
      "stories": [
        { "title": "The Grey Widow", "pages": 205 },
        { "title": "Ambergris", "pages": 66 },
        { "title": "Scrimshaw", "pages": 29 },
        { "title": "Fast Fish, Loose Fish", "pages": 158 },
        { "title": "The Try-Works", "pages": 73 }
      ]
    },
    {
      "title": "Night Watches",
      "stories": [
        { "title": "Eight Bells", "pages": 43 },
        { "title": "St Elmo's Fire", "pages": 91 },
        { "title": "The Lamp Trimmer", "pages": 134 },
        { "title": "Dead Reckoning", "pages": 187 },
        { "title": "Middle Watch", "pages": 58 },
        { "title": "Phosphorus", "pages": 25 }
      ]
    },
    {
      "title": "Wreckers, Pilots and Keepers of the Outer Light",
      "stories": [
        { "title": "False Lights", "pages": 119 },
        { "title": "The Keeper's Log", "pages": 76 },
        { "title": "Flotsam", "pages": 33 },
        { "title": "Home on the Flood", "pages": 95 }
      ]
    }
  ]
}
