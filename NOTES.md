# Notes

## Open questions
None.

## Rules that must always hold
1. A picture that I captured is never altered or lost, even once no frame uses it. No command
   deletes its last copy, even after a kill.
2. Every frame that's marked ready shows what my current edit says, whenever the tool is killed or
   the power fails.
3. A sequence that's marked finished has no gaps and no leftover files.
4. A frame that I pinned to dialogue never moves, even when I go back. An edit that would move it
   changes nothing.
5. An update touches only the frames that are wrong, and after a kill it goes straight to my newest
   edit.
6. An edit is saved whole or not at all, and two at once don't undo each other.
7. Every saved edit stays in the history with the same frames and pins, and the last line is my
   current edit, whenever the tool is killed or the power fails.
8. Undo gives back exactly the frames and pins from before an edit, and redo exactly those from
   after it.
9. Only `clean` deletes a stray. It deletes nothing outside the strays folder, and nothing of
   another shot's.
10. A file that the disk can't look up is never marked ready by an update or `verify`, and doesn't
    hold up the other frames.

The limits in README.md name the rare cases in which today's program falls short of these.

## Other rules
### Shots and pictures
- `init` refuses a folder that has anything named shot.json, pictures, playback or strays. It syncs
  the whole disk once, where the disk allows that, so it may wait for other programs.
- Files with the same bytes are one picture. The file that was captured is left where it is.
- All of a shot's pictures have one extension, in either case (jpeg is jpg, and tiff is tif).
  Another extension or an empty file is refused. The contents aren't decoded.
- A killed edit may leave unlisted pictures and a hidden draft in pictures/. The draft is deleted by
  the next edit that finds no picture missing, altered or unreadable.
- A shot that's copied without its hard links gets new ones, and its old frames go to strays/.

### Edits and history
- Pinning and unpinning count as edits. A frame has at most one pin.
- A frame stays the same frame when it's shifted, moved, reshot or brought back. Those that
  `capture`, `insert` and `hold` add are new. So a pinned frame may be reshot, but it has moved if
  it slides along a hold, even though its old number still shows the same picture.
- `undo` never takes back an undo or a redo as such. Any other saved edit leaves nothing to redo,
  even one that changes no frame. A refused edit, `sync` and `verify` don't count.
- If several pins refuse a `restore`, it names the lowest.
- An edit's number that's negative, or isn't a number, is a wrong command line.
- An edit is saved once its headline is printed. If it's killed or fails before that, `status` and
  `history` may show it, but a power cut can still take it back whole until the next edit or `sync`.
- The edit that an older shot's history starts with can be restored, but not undone.
- After 2,000 captures of one picture, the history takes under 2 MB, a capture takes at most twice
  as long as it did with no history, and an undo takes under a second. A hundred one-frame edits of
  a 100,000-frame shot add under 1 MB.
- `status`, `sheet`, `history` and `pictures` never wait for another command.

### Damaged files
- shot.json learns of changes made by hand at the next edit, `sync` or `verify`. `status` sees them
  at once, apart from those that only `verify` finds.
- An unreadable picture is sound again once a later run can read it.
- A lookup counts as failed if the disk reports an error or denies access. Such a picture can only
  be recaptured if the disk lets its file be moved to strays/. If not, the command says so, and
  saves the edit all the same.
- A file in playback/ that can't be looked up doesn't fail `verify`, `status` or a deferred edit.
- A .next-frame that can't be looked up is left, and named on standard error. The update can still
  finish, but each wrong frame is missing for a moment before it's linked again.
- If .next-frame goes to strays/, and playback/ also has a file of that name, each gets its own
  numbered folder, and its own `moved` line.

### Cleaning
- `clean` orders paths as plain text, so strays/10 comes before strays/2. A folder that it can't
  list or remove is only named on standard error.
- The copy that it keeps of a lost picture is the first stray that has its bytes, whatever its name,
  even if no frame uses it or playback/ has it too. A copy that can't be synced isn't relied on.
- If shot.json or pictures can't be looked up in a folder that would otherwise be a shot, `clean`
  leaves that folder whole, and exits with 3. Anything else in another shot that can't be looked up
  or listed is named on standard error, and isn't a failure.
- A power cut doesn't bring back the strays that a successful `clean` deleted itself. It can bring
  back those that a killed `clean` deleted, even once a later one has succeeded.
