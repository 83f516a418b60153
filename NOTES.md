# Notes

## Open questions
None.

## Rules that must always hold
1. A picture that I captured is never altered or lost, even once no frame uses it. No command
   deletes its last copy, even after a kill.
2. Every frame that's marked ready shows what my current edit says, whenever the tool is killed or
   the power fails.
3. A sequence that's marked finished has no gaps and no leftover files.
4. A frame that I pinned to dialogue never moves. An edit that would move it changes nothing.
5. An update touches only the frames that are wrong, and after a kill it goes straight to my newest
   edit.
6. An edit is saved whole or not at all, and two at once don't undo each other.
7. Every saved edit stays in the history with the same frames and pins, and the last line is my
   current edit, whenever the tool is killed or the power fails.
8. Undo gives back exactly the frames and pins from before an edit, and redo exactly those from
   after it.
9. Going back never moves a pinned frame.
10. `clean` deletes nothing outside the strays folder, and nothing of another shot's.
11. No other command deletes a stray.
12. A file that the disk can't look up is never marked ready by an update or `verify`, and doesn't
    hold up the other frames.

## Other rules
- Files with the same bytes are one picture. The file that was captured is left where it is.
- All of a shot's pictures have one extension, in either case (jpeg is jpg, and tiff is tif).
  Another extension or an empty file is refused. The contents aren't decoded.
- A refused edit captures none of its pictures. A killed one may leave some in pictures/, unlisted.
- Pinning and unpinning count as edits. A frame has at most one pin.
- A pinned frame may be reshot, but not cut. It has moved if it slides along a hold, even though its
  old number still shows the same picture.
- Six digits keep the playback files in order by name, so an edit that would pass frame 999,999 is
  refused.
- `undo` takes back the newest edit that still stands, frames and pins alike, and never an undo or a
  redo as such. `redo` makes the most recently undone edit stand again. Any other saved edit leaves
  nothing to redo, even one that changes no frame. A refused edit, `sync` and `verify` don't count.
- `restore N` brings back the frames of any edit in the history, and keeps today's pins. It's
  refused, naming the lowest such pin, if a pinned frame had another number then or wasn't there.
- A frame stays the same frame when it's shifted, moved, reshot or brought back. Those that
  `capture`, `insert` and `hold` add are new.
- `undo`, `redo` and `restore` are edits, and each takes the next number. Pictures keep their
  numbers, and stay listed when their capture is undone.
- An edit's number that's negative, or isn't a number, is a wrong command line.
- An edit is saved once its headline is printed. If it's killed or fails before that, `status` and
  `history` may show it, but a power cut can still take it back whole until the next edit or `sync`.
- The history of a shot from before there were histories starts with the edit that it has then,
  which can be restored but not undone.
- A history that doesn't fit the shot is damage, and like other damage it stops every command.
- After 2,000 captures of one picture, the history takes under 2 MB, a capture takes at most twice
  as long as it did with no history, and an undo takes under a second. A hundred one-frame edits of
  a 100,000-frame shot add under 1 MB.
- `status`, `sheet`, `history` and `pictures` never wait for another command.
- shot.json learns of changes made by hand at the next edit, `sync` or `verify`. `status` sees them
  at once, apart from those that only `verify` finds.
- A picture that's changed in place and keeps its size and time, or that becomes unreadable, stays
  ready until `verify` reads it. `clean` may read it too, but changes no marks.
- The frames of a missing, altered or unreadable picture aren't ready, and the rest are still
  updated. Capturing the same bytes again restores it, and so does a later run that can read it.
- A lookup counts as failed if the disk reports an error or denies access. Capturing such a
  picture's bytes again only restores it if the disk lets its file be moved to strays/. If not, the
  command says so, and saves the edit all the same.
- A file in playback/ that can't be looked up doesn't fail `verify`, `status` or a deferred edit.
- A .next-frame that can't be looked up is left, and named on standard error. The update can still
  finish, but each wrong frame is missing for a moment before it's linked again.
- A .next-frame that's a link to an altered or unreadable picture goes to strays/ too. If playback/
  also has a file of that name, each gets its own numbered folder, and its own `moved` line.
- The hidden draft that a killed capture or restore leaves in pictures/ is deleted by the next edit
  that finds no picture missing, altered or unreadable.
- A shot that's copied without its hard links gets new ones, and its old frames go to strays/.
- If a listed picture is missing, altered or unreadable in pictures/, `clean` keeps the first stray
  that has its bytes, whatever its name, even if no frame uses it or playback/ has it too. If it
  finds none, it keeps the strays that it can't read, and exits with 3 if there are any. A copy that
  can't be synced isn't relied on.
- `init` refuses a folder that has anything named shot.json, pictures, playback or strays.
- If shot.json or pictures can't be looked up in a folder that would otherwise be a shot, `clean`
  leaves that folder whole, and exits with 3. Anything else in another shot that can't be looked up
  or listed is named on standard error, and isn't a failure.
- `clean` orders paths as plain text, so strays/10 comes before strays/2. It says on standard error
  why it left something. A folder that it can't list or remove is only named there.
- Once `clean` has succeeded, a power cut doesn't bring the strays back. A file that another program
  adds while it runs may be left without being named. A disk mounted in strays/ is emptied too.
- A picture can't fill more frames than the disk allows links to one file (about 65,000 on ext4).
  Such an edit is saved, and stays unfinished until it's shortened. Near that limit, a wrong frame
  may be missing for a while before it's linked again.
- `init` syncs the whole disk once, where the disk allows that, so it may wait for other programs.
  No other command does. So if you copy or move a shot, run the system's `sync`, or a power cut may
  take its folder away.
- pictures/ and playback/ have to be real folders on one disk, and not symbolic links.
