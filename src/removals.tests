import file_details
import io
import system { FakeDisk }
import ./fake_looks { said_of, tracker_of }

with Fs, Disk, FileInfo, FileControl = FakeDisk.new()

// What's said of the items while `command` runs, once the folder has b, c and d left in it.
fn said(script: Str, command: Str = "render c") -> Text {
  if not io.exists("/job") {
    for folder in ["/proc/1", "/job"] { io.make_folders(system.any_path(folder)) }
    file_details.make_symlink("/job", "/proc/1/cwd")
    for name in ["b", "c", "d"] { io.save("/job/{name}", "") }
  }

  var tracker = tracker_of(script)
  said_of(edit tracker, command).cut_text("; likely ").1 else ""
}

const counted = "item: c (1 more after it)"
const numbered = "item 2 of 3: c"

test "the item reaches mv or rm by any name and route" {
  removal = each(
    `mv "$f"{,.old}`,
    `rm -r "$f"/`,
    `mv "$f" $folders`,
    `$MV "$f" done`,
    `"$(command -v rm)" "$f"`,
    `$tidy "$f"`,
    `mv $options "$f"`,
    `git mv "$f" done`,
    `batch="$batch $f"; x && rm $batch`,
    `move() { mv "$@"; }; move -v "$f" done`,
    `for tool in stamp rm; do $tool "$f"; done`,
  )
  script = "tidy='rm -f' options='-t done'; for f in *; do render \"$f\"; {removal}; done"
  expect said(script) == counted
}

test "a loop that leaves its files where they are keeps its numbers" {
  other = each(
    `mv "$f"{.new,}`,
    `mv "$new" "$f"`,
    `mv -t "$f" new`,
    `rm "${f%.dwg}" "$f"* "old/$f"`,
    `"$tool" --check "$f"`,
    `v=$f; v=x; rm "$v"`,
    `move() { mv "$@"; }; move new "$f"`,
    `drop() { rm "$1"; }; drop x "$f"`,
    `walk() { walk "$1"; rm -f "$1.tmp"; }; walk "$f"`,
  )
  expect said("for f in *; do render \"$f\"; {other}; done") == numbered
  expect said(`for f in *; do render "$f"; done; rm "$f"`) == numbered
}

test "only a list with a glob can shrink" {
  script = `for f in LIST; do render "$f"; rm "$f"; done`
  expect said(script.replace("LIST", each("b c d", "\{b..d}", "'*' c '?'"))) == numbered
  expect said(script.replace("LIST", each("?", "[a-d]", "a [cd]", "[bc] z"))) == counted
}

test "there's no count unless one place in the list fits" {
  expect said(`for f in *; do render $a "$f" $b; rm "$f"; done`, "render b d") == "item: b or d"
  expect said(`for f in c *; do render "$f"; rm "$f"; done`) == "item: c"
  expect said(`for f in *; do rm "$f"; render "$f"; done`, "render a") == "item: a"
}

test "each loop goes by its own item" {
  script = `for a in *; do for b in *; do render "$a" "$b"; rm "$b"; done; done`
  expect said(script, "render c c") == "{numbered}; likely {counted}"
}

test "a removal in any joint candidate's copy of the loop counts" {
  script = `each() { for f in *; do render "$f"; "$1" "$f"; done; }; each stamp`
  expect said(script) == numbered
  expect said(script + "; each rm") == counted
}
