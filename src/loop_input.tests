// Loops that read a file, through the real main on a simulated machine.
import server/scenarios { run_command }
import ./fake_proc { add_file, add_process, set_offset }
import ./scenes { with_script }

const reading = "while read -r plot; do\nrender \"$plot\" </dev/null\nsleep 5\ndone <plots.txt\n"

test "a loop that reads a file is placed by the shell's position in it" with scenarios {
  with_script(reading, () => {
    add_file(100, 0, "plots.txt", "7\n8\n9", offset: 4)
    add_process(200, 100, ["sleep", "5"])
    expect run_command("100").stdout.contains("loop at line 1, likely item 2 of 3: 8\n")
    set_offset(100, 0, 5)
    expect run_command("100").stdout.contains("loop at line 1, likely item 3 of 3: 9\n")
    set_offset(100, 0, each(0, 1))
    expect not run_command("100").stdout.contains("likely item")
  })
}

test "the descriptor that's read can be joined to its option" with scenarios {
  with_script("while read -ru3 plot; do\nrender \"$plot\"\ndone 3<plots.txt\n", () => {
    add_file(100, 3, "plots.txt", "7\n8\n9\n", offset: 4)
    add_process(200, 100, ["render", "8"])
    expect run_command("100").stdout.contains("likely item 2 of 3: 8\n")
  })
}

test "the file is found where it was set aside, and is checked by the arguments" with scenarios {
  with_script(reading, () => {
    add_file(100, 10, "plots.txt", "7\n8\n9\n", offset: 2)
    add_process(200, 100, ["render", "7"])
    expect run_command("100").stdout.contains("likely item 1 of 3: 7\n")
    set_offset(100, 10, 6)
    expect run_command("100").stdout.contains("likely item: 7\n")
  })
}
