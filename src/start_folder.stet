// Which folder a job started in. The kernel only knows where it is now, and PWD is left as it was
// by any launcher that isn't a shell. So each is only believed if something else bears it out.
import ./launch { Launch }
import ./outline { Outline }
import ./source_paths { moves_to }
import ./sources { Sources }

fn outline_from(text: Str, launch: Launch, take start_folder: Text?) -> Outline {
  Outline.of(Sources.new(text, Launch { ..launch, start_folder }))
}

// Whether the shell may have changed folder depends on the files that it sources, so a folder is
// tried by outlining the script from there.
pub fn outline_of(text: Str, launch: Launch) -> Outline {
  (start, is_borne_out) = launch.likeliest_start() else return outline_from(text, launch, none)
  outline = outline_from(text, launch, start)
  if outline.files.size == 1 and outline.unread_sources.is_empty() { return outline }

  here = launch.folder else panic("a start was found")
  if launch.real_path(start) == here {
    // If the shell is in the folder that PWD names, only its own `cd` makes that no surprise.
    is_sure = is_borne_out
      or if launch.environment?.get("PWD") == start {
        not moves_to(outline, here)
      } else {
        launch.may_be_start(here) and not outline.may_move()
      }

    return if is_sure { outline } else { outline_from(text, launch, none) }
  }

  if is_borne_out and outline.may_move() { return outline }
  if outline.moves.is_empty() and launch.may_be_start(here) {
    unmoved = outline_from(text, launch, here)
    if not unmoved.may_move() { return unmoved }
  }

  outline_from(text, launch, none)
}
