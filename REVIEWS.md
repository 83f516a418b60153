# Reviews

## 2027-01-08, at 9e6a89e (after `clean`)

Five bugs. Each needs an unusual folder, a failing disk or two mishaps together.

Tried with the built program on ext4, and found right:
- 28,000 random edits, undos, redos and restores against a separate model, with about 1,000 real
  kills, injected disk errors, `cp -r` copies, deleted pictures and `clean` in between.
- Odd names, dialogue and file times, pipes, sockets, and a link in place of each part of a shot.
  A picture or shot.json cut short, deletions denied by `chattr +i`, and 40 commands at once.
- 999,999 frames (36 s to link, and 2 s for a small edit), 5,000 pictures lost and restored from
  strays, and a 2.2 GB picture.

Not tried: a disk mounted in strays/, or a user other than root. Power cuts were only simulated.

### Bugs, worst first
a.jpg, b.jpg and c.jpg are different files. Bugs 2 to 4 start with `conform s init` and
`conform s capture a.jpg b.jpg --on 2`.

**1. `clean` deletes the captured pictures of a shot that's inside another.**

    conform film/strays init               # a shot that happens to be called "strays"
    conform film/strays capture a.jpg
    conform film init
    conform film clean

- Right: the picture survives. The ticket asks for every stray to go, but NOTES.md puts rule 1, that
  no captured picture is lost, above that. README.md says that strays/ holds files that the tool
  found in its way, and these never were. `init` does refuse an existing pictures/ or playback/.
- Seen: `init` says nothing, and `clean` prints `deleted 3 stray files` and exits with 0. The whole
  inner shot is gone. So is any file of the user's that was in a folder named strays before `init`,
  and so is a shot made in s/playback/inner, after `conform s sync` and `conform s clean`.

**2. One picture whose file can't be looked up stops every edit, and stays marked ready.** This
stands for a damaged inode, where even `ls -l` fails. EUCLEAN gives the same as EIO.

    picture=$(cd s; echo pictures/000001-*)
    strace -f -o /dev/null -P $picture -e inject=openat2:error=EIO conform s verify

- Right: `verify` leaves only 3-4 ready, and edits still work. NOTES.md says "The frames of a
  missing, altered or unreadable picture aren't ready, and the rest are still updated."
- Seen: `the system reported an error` and exit 3, and shot.json still says finished, with 1-4
  ready. `status`, `sync`, `undo`, `cut 1-2`, `reshoot 1-2 c.jpg` and `capture c.jpg` fail in the
  same way. `capture` fails even when no frame uses that picture.

**3. After a kill, `sync` can delete the last copy of a picture.**

    conform s capture c.jpg --defer; rm c.jpg
    strace -f -o /dev/null -P .next-frame -e inject=renameat:signal=KILL conform s sync
    rm s/pictures/000003-*                 # by accident; s/.next-frame still has its bytes
    conform s sync

- Right: the bytes survive, by rule 1, as they do when the last copy is a frame in playback/.
- Seen: exit 4 for the missing picture. s/.next-frame is deleted without a word, and no file in the
  shot has the picture any more.

**4. A long hold that fits the disk is reported as too long once its picture has been put back.**

    conform s hold 1 40000                 # finishes
    mv s/pictures/000001-* .; conform s sync
    mv 000001-* s/pictures/; conform s sync

- Right: the last `sync` finishes, or says what's really in the way. NOTES.md says that a later run
  that can read the picture restores it, and 40,002 frames are well under ext4's 65,000.
- Seen: exit 4, with `fills more frames than this disk allows links to one file`, which tells the
  user to shorten a good edit. `clean` and then `sync` do finish it, but nothing says so.

**5. A power cut can bring the strays back after a `clean` that succeeded.** On the simulated disk,
inside `with_shot`: write s/playback/Thumbs.db, and then `conform("capture a.jpg")`, `power_loss()`,
`kill_at(26, "clean")`, `conform("clean")` and `power_loss()`.
- Right: no strays. NOTES.md says "Once `clean` has succeeded, a power cut doesn't bring the strays
  back", and the ticket says that running it again after a kill finishes the job.
- Seen: the second `clean` prints `deleted 0 stray files` and exits with 0, and after the power cut
  s/strays/1/Thumbs.db is back. Nothing is lost.

### For the owner to decide
README.md or NOTES.md names most of these gaps. I saw each but the last.
- A file that's saved as playback/000006.jpg during an update, before frame 6 is linked, is
  destroyed without a word. One saved as 000007.jpg stays in a six-frame sequence called finished.
- A picture that's altered but keeps its size and time stays ready until `verify`, even once `clean`
  has read it and kept a stray as its "last good copy". `status` then still says `finished`, and
  `sync` succeeds, with the wrong bytes playing.
- If the last sync of an edit's save fails, `hold 1 1` exits with 3 and prints no headline, but the
  edit is there. Typing it again holds the frame twice.
- `clean --defer` deletes at once. The ticket says that `clean` takes no arguments, and
  `clean --help` lists `--defer`.
- If only an undone edit in the history is damaged, `redo` reports the shot as damaged, but `clean`
  still deletes its strays and exits with 0.
- `clean` took 36 s on empty folders nested 1,200 deep, and edits wait for it.
- NOTES.md says that `clean` empties a disk that's mounted in strays/.
