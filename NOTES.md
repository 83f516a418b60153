# Notes

## Open questions
- May a pinned frame be reshot? Here it may: it gets a new picture but doesn't move, so it still
  meets its dialogue. Cutting it is refused.
- Has a pinned frame moved if it slides along a hold, so that its old number still shows the same
  picture? Here it has, and the edit is refused.
- How does the playback software want its files named? Here they're 000001.jpg and up. Six digits
  keep them in order by name, so an edit that would pass frame 999,999 is refused.
- May other programs write in playback/ while an update runs? Here they mustn't, since it's listed
  just once. A file that's saved under the name of a frame that's yet to be linked is replaced, and
  any other is left in a sequence that shot.json calls finished, until the next `sync`. Listing it
  again before each batch would narrow that gap but not close it, and would slow long shots.
- Should every update read every picture? Here only `verify` does, so a picture that's changed in
  place and keeps its size and time, or that becomes unreadable, stays ready until then.
- Should every capture sync the whole disk? Here only `init` does, since it can take seconds. So if
  you copy or move a shot, run the system's `sync`, or a power cut may take its folder away.

## Rules that must always hold
1. A picture that I captured is never altered or lost, even once no frame uses it.
2. Every frame that's marked ready shows what my current edit says, whenever the tool is killed or
   the power fails.
3. A sequence that's marked finished has no gaps and no leftover files.
4. A frame that I pinned to dialogue never moves. An edit that would move it changes nothing.
5. An update touches only the frames that are wrong, and after a kill it goes straight to my newest
   edit.
6. An edit is saved whole or not at all, and two at once don't undo each other.

## Other rules
- Files with the same bytes are one picture. The file that was captured is left where it is.
- All of a shot's pictures have one extension, in either case (jpeg is jpg, and tiff is tif). Another
  extension or an empty file is refused. The contents aren't decoded.
- A refused edit captures none of its pictures. A killed one may leave some in pictures/, unlisted.
- Pinning and unpinning count as edits. A frame has at most one pin.
- A command that changes a shot waits for one that's running. `status`, `sheet` and `pictures` don't.
- shot.json learns of changes made by hand at the next edit, `sync` or `verify`. `status` sees them
  at once, apart from those that only `verify` finds.
- The frames of a missing, altered or unreadable picture aren't ready, and the rest are still
  updated. Capturing the same bytes again restores it, and so does a later run that can read it.
- A shot that's copied without its hard links gets new ones, and its old frames go to strays/.
- A picture can't fill more frames than the disk allows links to one file (about 65,000 on ext4).
  Such an edit is saved, and stays unfinished until it's shortened. Near that limit, a wrong frame
  may be missing for a while before it's linked again.
- `init` syncs the whole disk once, where the disk allows that, so it may wait for other programs.
- pictures/ and playback/ have to be real folders on one disk, and not symbolic links.
