# Notes

## Open questions
- SPEC.md says that identical commands stay joint candidates until the observed order separates
  them, and also that redirections and the read position are matched. So may those two separate
  identical commands as well? For now the read position does, since it shows how far the shell has
  got. Redirections only make one of them less likely.

## Rules that must always hold
1. No part of my script is ever run by the tool, and the running job isn't disturbed: nothing is
   started, signaled or written.
2. A command that passed unseen never rules out a path through my script.
3. Identical commands stay joint candidates until something that was observed separates them. The
   tool never just picks one.
4. A command is recognized whatever its variables hold.
5. A step that can still follow the current line is marked as remaining.
6. Whatever is in a script or a command line, the tool doesn't crash, and nothing that it prints can
   control my terminal.
