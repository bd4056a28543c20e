// Helpers for main.tests, which run commands on its simulated machine and judge what they give.
import file_details
import io
import server/scenarios { CommandResult, read_file, run_command, write_file }
import ./reader
import ./samples { narrow_gap }

// What a command prints, if it succeeds quietly.
pub fn printed(arguments: Str) -> Text {
  run = run_command(arguments)
  expect run.exit_code == 0 and run.stderr == ""
  run.stdout
}

pub fn saved(name: Str) -> Text { read_file(name) else panic("{name} wasn't saved") }

pub fn run_on(figure: Str, arguments: Str) -> CommandResult {
  write_file("figure.txt", figure)
  run_command("{arguments} --figure figure.txt")
}

pub fn shaded_shapes(sheet: Str) -> List<List<(F64, F64)>> {
  reader.thumbnails(sheet).map(picture => reader.shaded_corners(picture).sorted()).sorted()
}

// Takes a sheet that was made with no --pen. The widest go first, so that none is changed twice.
pub fn thickened(sheet: Str, pen: Int) -> Text {
  var bold = copy sheet
  for extra in [5, 1, 0] {
    bold = bold.replace("stroke-width=\"{4 + extra}\"", "stroke-width=\"{pen + extra}\"")
  }

  bold
}

// Each figure comes with the widest pens that its puzzle and its key take.
pub fn each_tight_figure() -> (Text, Int, Int) {
  if each(true, false) { return ("-n 50 -s 11", 17, 16) }  // Its narrowest gap is 21.6.

  (figure, options, on_puzzle, on_key) = each(
    (narrow_gap, "", 14, 13),
    ("0,30 18,0 36,30 0,30\n0,720 720,720", "", 16, 11),  // A counted triangle is 30 wide.
    ("0,0 36,0 36,36 0,36 0,0 36,36\n36,0 0,36\n0,720 720,720", "--shape squares", 10, 9),
  )

  write_file("figure.txt", figure)
  ("--figure figure.txt {options}", on_puzzle, on_key)
}

pub fn check_widest_pen(sheet: Str, options: Str, widest: Int) {
  command = "{sheet} {options}"
  expect printed("{command} --pen {widest}") == thickened(printed(command), widest)

  write_file("kept", "as it was")
  for pen in [widest + 1, 24] {
    refusal = CommandResult {
      exit_code: 2,
      stderr: "how-many: --pen {pen} would make this figure's lines run together. "
        + "At the widest, its {sheet} takes {widest}\n",
    }

    expect run_command("{command} --pen {pen}") == refusal
    expect run_command("{command} --pen {pen} -o kept") == refusal
  }

  expect saved("kept") == "as it was"
}

// Saves a figure as roof.txt, and returns names that all lead to it.
pub fn names_for(figure: Str) -> List<Text> {
  write_file("roof.txt", figure)
  io.make_folders("old")
  file_details.make_symlink("roof.txt", "link")
  file_details.make_symlink("../link", "old/link")
  file_details.make_symlink(".", "folder")
  file_details.make_hard_link("roof.txt", "twin")

  ["roof.txt", "/here/roof.txt", "old/../roof.txt", "link", "old/link", "folder/roof.txt", "twin"]
}
