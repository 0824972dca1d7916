// The example in README.md, key for key. If this has to change, change that too.
import server/scenarios
import ./main
import ./testing/keystrokes { ctrl_u, set_size }
import ./testing/program { exit_after, heading, press, proposed, start, text_of }

const contents = """
  Collected Works
  Volume 1: Early Tales

  Contents

  The Tide ................................................. 7
  The Mast ............................................... 109

  [page 5 of 320]
  \x0c
  Collected Works
  Volume 2: Late Tales

  Contents

  The Gale ................................................. 7
  The Reef ............................................... 187

  [page 5 of 336]

  """

const slices = """
  \u{feff}part,volume,title,pages,left_mm,width_mm,height_mm,left_px,width_px,top_px,height_px,problems
  spine,1,Early Tales,320,0,22.6,198,0,282,130,2470,
  gap,,,,22.6,2,198,282,25,130,2470,
  spine,2,Late Tales,336,24.6,23.48,198,307,293,130,2470,

  """

test "a first set goes from an empty folder to its two reports" with scenarios {
  scenarios.run(main.main, autostart: false, () => {
    program = start()
    _ = press(program, "t{ctrl_u}Early Tales\r")
    _ = press(program, "aThe Tide\t101\raThe Mast\t200\raThe Reef\t150\r")
    expect heading(press(program, "nLate Tales\raThe Gale\t180\r"))
      .ends_with("✗ picture 9954 px short")
    expect heading(press(program, set_size(600, 2600))).ends_with("✓ no problems")
    expect press(program, "\taMoon\t330\t400\t100\t100\r").contains("✗ Moon cut at 1|2")
    expect proposed(press(program, "f")).starts_with("The Reef from 1 to 2; Volume 1")
    expect exit_after(program, "\rsq") == 0

    expect text_of("set/contents.txt") == contents
    expect text_of("set/slices.csv") == slices.replace("\n", "\r\n")
  })
}
