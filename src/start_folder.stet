// Which folder a job started in. The kernel only knows where it is now, and PWD is left as it was
// by any launcher that isn't a shell. So each is only believed if something else bears it out.
import ./launch { Launch }
import ./outline { Outline }
import ./source_paths { moves_of }
import ./sources { Sources }

fn outline_from(text: Str, launch: Launch, take start_folder: Text?) -> Outline {
  Outline.of(Sources.new(text, Launch { ..launch, start_folder }))
}

// Whether the shell started in the folder that it's in, and didn't come there by a `cd`.
fn has_stayed(outline: Outline, launch: Launch, here: Str) -> Bool {
  moves = moves_of(outline, here)
  if moves.has(:fixed(here)) { return false }

  // It would be chance if any other `cd` had led to the very folder that PWD names.
  if launch.environment?.get("PWD") is some(named) and launch.real_path(named) == here {
    return true
  }

  moves.all(move => move is not :other)
    and launch.may_be_start(here)
    and (launch.is_shown_by_name(here) or not outline.may_move_unseen)
}

// Whether the shell may have changed folder depends on the files that it sources, so a folder is
// tried by outlining the script from there.
pub fn outline_of(text: Str, launch: Launch) -> Outline {
  (start, is_borne_out) = launch.likeliest_start() else return outline_from(text, launch, none)
  outline = outline_from(text, launch, start)
  if outline.files.size == 1 and outline.unread_sources.is_empty() { return outline }

  here = launch.folder else panic("a start was found")
  if launch.real_path(start) == here {
    is_sure = is_borne_out or has_stayed(outline, launch, here)
    return if is_sure { outline } else { outline_from(text, launch, none) }
  }

  if is_borne_out and outline.may_move() { return outline }
  if outline.moves.is_empty() {
    unmoved = outline_from(text, launch, here)
    if has_stayed(unmoved, launch, here) { return unmoved }
  }

  outline_from(text, launch, none)
}
