// Saving never overwrites the design, and never leaves files of two bands in the folder.
import file_details
import sim
import server/scenarios { main_host, read_file, run_command, write_file }
import ../main { files_in, five_files, four_files, refusal, saved, with_tool }
import ./fixtures { arrow, one_card, shifted_kept_chevrons, steps }

test "a second run replaces all four files" with scenarios {
  with_tool(() => {
    expect run_command("arrow out --repeat 5").exit_code == 0
    expect run_command("arrow out --limit 3").exit_code == 0
    expect run_command("arrow fresh --limit 3").exit_code == 0
    expect four_files.all(name => read_file("fresh/{name}") == saved(name))
  })
}

test "a plain run neither makes arranged.txt nor replaces it" with scenarios {
  with_tool(() => {
    expect run_command("arrow out").exit_code == 0 and read_file("out/arranged.txt") is none
    write_file("out/arranged.txt", "mine")
    expect run_command("arrow out -r 2").exit_code == 0 and saved("arranged.txt") == "mine"
  })
}

test "the design is never overwritten, and nothing is saved if it would be" with scenarios {
  name = four_files[each(0..4)]
  with_tool(() => {
    write_file(name, arrow)
    expect run_command("{name} .") == refusal(2, "saving {name} would overwrite the design")
    expect read_file(name) == arrow
    expect four_files.all(other => other == name or read_file(other) is none)
  })
}

test "a design that has a draft's name is left alone too" with scenarios {
  name = four_files[each(0..4)]
  with_tool(() => {
    write_file(".{name}.draft", arrow)
    expect run_command(".{name}.draft .") == refusal(2, "saving {name} would overwrite the design")
    expect read_file(".{name}.draft") == arrow
    write_file("out/.{name}.draft", steps)
    expect run_command("out/.{name}.draft out")
      == refusal(2, "saving {name} would overwrite the design")
    expect saved(".{name}.draft") == steps
  })
}

test "only a run that arranges minds a design named as arranged.txt or its draft" with scenarios {
  name = each("arranged.txt", ".arranged.txt.draft")
  with_tool(() => {
    write_file("out/{name}", arrow)
    expect run_command("out/{name} out -a")
      == refusal(2, "saving arranged.txt would overwrite the design")
    expect files_in("out").all(file => file is none)
    expect run_command("out/{name} out").exit_code == 0 and saved(name) == arrow
  })
}

test "a folder that can't be made is reported" with scenarios {
  with_tool(() => {
    failed = run_command("arrow arrow")
    expect failed.exit_code == 3 and failed.stdout == ""
    expect read_file("arrow") == arrow
  })
}

test "a file that can't be saved is reported, and no totals are printed" with scenarios {
  name = four_files[each(0..4)]
  with_tool(() => {
    write_file("band.txt", steps)
    write_file("out/{name}/notes", "mine\n")
    failed = run_command("band.txt out")
    expect failed.exit_code == 3 and failed.stdout == "" and failed.stderr.contains(name)
    expect saved("{name}/notes") == "mine\n"
  })
}

fn has_no_drafts(folder: Str) -> Bool {
  five_files.all(name => read_file("{folder}/.{name}.draft") is none)
}

test "a run that finds no room for its chart leaves the earlier band as it was" with scenarios {
  with_tool(() => {
    expect run_command("arrow out").exit_code == 0
    earlier = files_in("out")

    // That's enough for band.svg, but not for chart.svg.
    main_host().edit_disk(disk => { disk.max_file_size = 10_000 })
    expect run_command("arrow out --repeat 5").exit_code == 3
    expect files_in("out") == earlier and has_no_drafts("out")
  })
}

fn write_protect(path: Path) {
  main_host().edit_disk(disk => {
    with Fs, Disk, FileInfo, FileControl = edit disk { file_details.chmod(path, 0o444) }
  })
}

test "a write-protected file is refused, and the earlier band stays as it was" with scenarios {
  name = four_files[each(0..4)]
  with_tool(() => {
    expect run_command("arrow out").exit_code == 0
    earlier = files_in("out")
    write_protect("out/{name}")
    expect run_command("arrow out --repeat 5") == refusal(3, "out/{name}: access is denied")
    expect files_in("out") == earlier and has_no_drafts("out")
  })
}

test "a write-protected arranged.txt stops only a run that arranges" with scenarios {
  with_tool(() => {
    write_file("band.txt", shifted_kept_chevrons)
    expect run_command("arrow out -a").exit_code == 0
    earlier = files_in("out", five_files)
    write_protect("out/arranged.txt")
    expect run_command("band.txt out -a") == refusal(3, "out/arranged.txt: access is denied")
    expect files_in("out", five_files) == earlier and has_no_drafts("out")
    expect run_command("band.txt out").exit_code == 0
  })
}

// Some of the band's files may be missing, but there are none of any other band.
fn has_only(found: [Text?], band: [Text?]) -> Bool {
  List.filled_by(found.size, at => found[at] is none or found[at] == band[at]).all(fits => fits)
}

// Saves the arrow, and then another band over it, in a run that meets every kind of fault.
fn check_faulty_run(design: Str, options: Str, earlier_options: Str, names: [Text]) {
  text = read_file(design)
  expect run_command("arrow out {earlier_options}").exit_code == 0
  expect run_command("{design} fresh {options}").exit_code == 0
  earlier = files_in("out", names)
  later = files_in("fresh", names)

  ran = simulate(() => run_command("{design} out {options}"))

  found = files_in("out", names)
  expect has_only(found, earlier) or has_only(found, later)
  if ran.exit_code == 0 { expect found == later }
  expect run_command("{design} out {options}").exit_code == 0
  expect files_in("out", names) == later and has_no_drafts("out") and read_file(design) == text
}

test "whatever fails, the folder never has files of two bands, and the next run mends it"
    with scenarios {
  with_tool(() => check_faulty_run("arrow", "--repeat 2", earlier_options: "", names: four_files))
}

test "whatever fails in arranging, all five files are of one band, and the next run mends them"
    with scenarios {
  with_tool(() => {
    write_file("band.txt", one_card)
    check_faulty_run("band.txt", "-a", earlier_options: "-a", names: five_files)
  })
}

test "two runs at once leave the files of one band" with scenarios {
  folder = each("out", "out/.")
  with_tool(() => scenarios.check_concurrent("arrow out", "arrow {folder} --repeat 2"))
}

test "two runs that arrange at once leave the files of one band" with scenarios {
  with_tool(() => {
    write_file("band.txt", one_card)
    scenarios.check_concurrent("arrow out -a", "band.txt out -a")
  })
}

test "a band can be saved on a disk that has no locks" with scenarios {
  with_tool(() => {
    main_host().edit_disk(disk => { disk.has_flock = false })
    expect run_command("arrow out").exit_code == 0 and not files_in("out").has(none)
  })
}
