// The design and the folder may be named in many ways, and through symbolic links.
import file_details
import sim
import system
import server/scenarios { CommandResult, main_host, read_file, run_command, write_file }
import ../main { files_in, five_files, four_files, refusal, saved, with_tool }
import ./fixtures { arrow, checks }

test "a folder may end in /." with scenarios {
  with_tool(() => {
    write_file("band.txt", checks)
    expect run_command("band.txt out/. --repeat 2")
      == CommandResult { stdout: "2 cards, 6 rows: 0 wrong colors, 3 reversals, 1 rough slant.\n" }
    expect not files_in("out").has(none)
    expect run_command("band.txt ./. --arrange") == CommandResult {
      stdout: """
        2 cards, 3 rows: 0 wrong colors, 0 reversals, 0 rough slants.
        As written: 0 wrong colors, 1 reversal, 0 rough slants.
        Card 2: .#.# Z becomes ##.. Z

        """,
    }

    expect not files_in(".", five_files).has(none)
    write_file("belt/chart.txt", checks)
    expect run_command("belt/chart.txt belt/.")
      == refusal(2, "saving chart.txt would overwrite the design")
  })
}

fn link(at: Str, target: Str) {
  main_host().edit_disk(disk => {
    with Fs, Disk, FileInfo, FileControl = edit disk {
      file_details.make_symlink(system.any_path(target), system.any_path(at))
    }
  })
}

fn make_belt_with_links() {
  write_file("library/hearts.txt", arrow)
  write_file("belt/notes", "mine")
  link("belt/design.txt", "../library/hearts.txt")
  link("belt/designs", "../library")
}

test "a design may be linked from the output folder" with scenarios {
  (path, title) = each(("belt/design.txt", "design"), ("belt/designs/hearts.txt", "hearts"))
  with_tool(() => {
    make_belt_with_links()
    expect run_command("{path} belt") == run_command("arrow out")
    expect not files_in("belt").has(none)
    expect read_file("belt/chart.txt") == saved("chart.txt").replace("arrow", title)
  })
}

// These are all names for library/hearts.txt.
const design_paths = [
  "library/hearts.txt",
  "linked.txt",
  "belt/design.txt",
  "belt/twice.txt",
  "belt/absolute.txt",
  "belt/designs/hearts.txt",
  "belt/designs/../library/hearts.txt",
  "sash/./design.txt",
  "/here/belt/design.txt",
]

// Each is a folder as it's typed, and how the paths of its files really begin.
const folder_paths = [
  ("belt", "belt/"),
  ("sash", "belt/"),
  ("/here/belt", "belt/"),
  ("library/../belt", "belt/"),
  ("belt/designs", "library/"),
  ("belt/new/deep", "belt/new/deep/"),
  (".", ""),
]

const folder_endings = ["", "/", "/.", "/./", "//.", "/./."]

fn make_many_links() {
  make_belt_with_links()
  link("linked.txt", "belt/design.txt")
  link("belt/twice.txt", "design.txt")
  link("belt/absolute.txt", "/here/library/hearts.txt")
  link("sash", "belt")
}

fn all_files() -> Map<Text, List<u8>> { main_host().edit_disk(disk => copy disk.files) }

// The paths of the files that have been made, changed or removed, anywhere on the disk.
fn changed_since(earlier: Map<Text, List<u8>>) -> Set<Text> {
  now = all_files()
  Set.of((earlier.keys() + now.keys()).filter(path => earlier.get(path) != now.get(path)))
}

test "however the design and the folder are named, just the four files are saved" with scenarios {
  design = design_paths[each(0..design_paths.size)]
  (folder, place) = folder_paths[each(0..folder_paths.size)]
  ending = folder_endings[each(0..folder_endings.size)]
  with_tool(() => {
    make_many_links()
    write_file("library/hearts.txt", "title Arrow\n{arrow}")
    plain = run_command("library/hearts.txt out")
    earlier = all_files()
    expect run_command("{design} {folder}{ending}") == plain and plain.exit_code == 0
    expect changed_since(earlier) == Set.of(four_files.map(name => "{place}{name}"))
    expect files_in("./{place}") == files_in("out")
  })
}

test "however the folder is named, a design with a saved file's name is refused" with scenarios {
  (folder, place) = folder_paths[each(0..folder_paths.size)]
  ending = folder_endings[each(0..folder_endings.size)]
  name = each("chart.txt", ".chart.txt.draft")
  with_tool(() => {
    make_many_links()
    write_file("{place}{name}", arrow)
    link("belt/mine", "/here/{place}{name}")
    earlier = all_files()
    for design in ["{place}{name}", "belt/mine"] {
      expect run_command("{design} {folder}{ending}")
        == refusal(2, "saving chart.txt would overwrite the design")
    }

    expect all_files() == earlier
  })
}

type DesignPick = Int where 0 <= it < design_paths.size
type FolderPick = Int where 0 <= it < folder_paths.size

test "a link in a saved file's place leads no write to the design, or out of the folder" (
  design_at: DesignPick,
  folder_at: FolderPick,
  is_draft: Bool,
) with scenarios {
  (folder, place) = folder_paths[folder_at]
  ending = sim.one_of(folder_endings)
  name = five_files[Sim.below(five_files.size)]
  planted = if is_draft { "{place}.{name}.draft" } else { "{place}{name}" }
  target = sim.one_of(["library/hearts.txt", "belt/design.txt", "belt/notes", "nowhere", "library"])
  design = if Sim.below(4) == 0 { copy planted } else { copy design_paths[design_at] }
  with_tool(() => {
    make_many_links()
    write_file("{place}kept", "mine")
    link(planted, "/here/{target}")
    earlier = all_files()
    ran = run_command("{design} {folder}{ending} --arrange")
    expect is_draft or ran.exit_code != 0
    expect changed_since(earlier)
      == Set.of(if ran.exit_code == 0 { five_files.map(file => "{place}{file}") } else { [] })
  })
}
