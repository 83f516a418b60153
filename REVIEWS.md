# Reviews

Bugs 1 to 3 have since been fixed, and so have three of the second review's points for the owner:
repeated options, the advice to a waiting command, and bug 2's twin. Bugs 4 to 8 are still open.

## 2027-01-08, at 9e6a89e (after `clean`)

Five bugs. Each needs an unusual folder, a failing disk or two mishaps together.

Tried with the built program on ext4, and found right:
- 28,000 random edits, undos, redos and restores against a separate model, with about 1,000 real
  kills, injected disk errors, `cp -r` copies, deleted pictures and `clean` in between.
- Odd names, dialogue and file times, pipes, sockets, and a link in place of each part of a shot.
  A picture or shot.json cut short, deletions denied by `chattr +i`, and 40 commands at once.
- 999,999 frames (36 s to link, and 2 s for a small edit), 5,000 pictures lost and restored from
  strays, and a 2.2 GB picture.

Not tried: a disk mounted in strays/, or a user other than root. Power cuts were only simulated.

### Bugs, worst first
a.jpg, b.jpg and c.jpg are different files. Bugs 2 to 4 start with `conform s init` and
`conform s capture a.jpg b.jpg --on 2`.

**1. `clean` deletes the captured pictures of a shot that's inside another.**

    conform film/strays init               # a shot that happens to be called "strays"
    conform film/strays capture a.jpg
    conform film init
    conform film clean

- Right: the picture survives. The ticket asks for every stray to go, but NOTES.md puts rule 1, that
  no captured picture is lost, above that. README.md says that strays/ holds files that the tool
  found in its way, and these never were. `init` does refuse an existing pictures/ or playback/.
- Seen: `init` says nothing, and `clean` prints `deleted 3 stray files` and exits with 0. The whole
  inner shot is gone. So is any file of the user's that was in a folder named strays before `init`,
  and so is a shot made in s/playback/inner, after `conform s sync` and `conform s clean`.

**2. One picture whose file can't be looked up stops every edit, and stays marked ready.** This
stands for a damaged inode, where even `ls -l` fails. EUCLEAN gives the same as EIO.

    picture=$(cd s; echo pictures/000001-*)
    strace -f -o /dev/null -P $picture -e inject=openat2:error=EIO conform s verify

- Right: `verify` leaves only 3-4 ready, and edits still work. NOTES.md says "The frames of a
  missing, altered or unreadable picture aren't ready, and the rest are still updated."
- Seen: `the system reported an error` and exit 3, and shot.json still says finished, with 1-4
  ready. `status`, `sync`, `undo`, `cut 1-2`, `reshoot 1-2 c.jpg` and `capture c.jpg` fail in the
  same way. `capture` fails even when no frame uses that picture.

**3. After a kill, `sync` can delete the last copy of a picture.**

    conform s capture c.jpg --defer; rm c.jpg
    strace -f -o /dev/null -P .next-frame -e inject=renameat:signal=KILL conform s sync
    rm s/pictures/000003-*                 # by accident; s/.next-frame still has its bytes
    conform s sync

- Right: the bytes survive, by rule 1, as they do when the last copy is a frame in playback/.
- Seen: exit 4 for the missing picture. s/.next-frame is deleted without a word, and no file in the
  shot has the picture any more.

**4. A long hold that fits the disk is reported as too long once its picture has been put back.**

    conform s hold 1 40000                 # finishes
    mv s/pictures/000001-* .; conform s sync
    mv 000001-* s/pictures/; conform s sync

- Right: the last `sync` finishes, or says what's really in the way. NOTES.md says that a later run
  that can read the picture restores it, and 40,002 frames are well under ext4's 65,000.
- Seen: exit 4, with `fills more frames than this disk allows links to one file`, which tells the
  user to shorten a good edit. `clean` and then `sync` do finish it, but nothing says so.

**5. A power cut can bring the strays back after a `clean` that succeeded.** On the simulated disk,
inside `with_shot`: write s/playback/Thumbs.db, and then `conform("capture a.jpg")`, `power_loss()`,
`kill_at(26, "clean")`, `conform("clean")` and `power_loss()`.
- Right: no strays. NOTES.md says "Once `clean` has succeeded, a power cut doesn't bring the strays
  back", and the ticket says that running it again after a kill finishes the job.
- Seen: the second `clean` prints `deleted 0 stray files` and exits with 0, and after the power cut
  s/strays/1/Thumbs.db is back. Nothing is lost.

### For the owner to decide
README.md or NOTES.md names most of these gaps. I saw each but the last.
- A file that's saved as playback/000006.jpg during an update, before frame 6 is linked, is
  destroyed without a word. One saved as 000007.jpg stays in a six-frame sequence called finished.
- A picture that's altered but keeps its size and time stays ready until `verify`, even once `clean`
  has read it and kept a stray as its "last good copy". `status` then still says `finished`, and
  `sync` succeeds, with the wrong bytes playing.
- If the last sync of an edit's save fails, `hold 1 1` exits with 3 and prints no headline, but the
  edit is there. Typing it again holds the frame twice.
- `clean --defer` deletes at once. The ticket says that `clean` takes no arguments, and
  `clean --help` lists `--defer`.
- If only an undone edit in the history is damaged, `redo` reports the shot as damaged, but `clean`
  still deletes its strays and exits with 0.
- `clean` took 36 s on empty folders nested 1,200 deep, and edits wait for it.
- NOTES.md says that `clean` empties a disk that's mounted in strays/.

## 2027-01-08, at 7cb0d58 (where the review above didn't look)

Three more bugs. Each needs a large input, and none loses a picture or makes a mark false. The code
is as it was above, so those five bugs still stand.

Tried with the built program on ext4, and found right:
- Shots made by the builds at 25f5d15 and 9132247, a shot whose `history` was deleted by hand, and
  copies made by `cp -a`, `cp -al` and `tar`.
- Options in each position, shots and pictures reached through links and `..`, names that aren't
  UTF-8, closed standard streams, and capturing a frame that was painted over.
- File permissions, as root without its power to override them. A disk that can't lock, one that
  can't rename without replacing, and a 100 s wait for the lock.
- 30,000 pictures in one capture with 64 file descriptors, and 5,000 edits of a 100,000-frame shot,
  written straight into its history (`undo` took 2 s, or 28 s at 980,000 frames).
- On the simulated disk, about 12,700 runs with a power cut: after two kills in a row, or after a
  kill and another command while a frame was a picture's last copy.

Still not tried: a disk mounted in strays/, a second user, or a real power cut.

### Bugs, worst first
Each starts with `conform s init`. Bugs 6 and 8 go on with this, for the N that they give:

    mkdir cam; for i in $(seq $N); do echo $i > cam/$i.jpg; done
    conform s capture cam/*.jpg

**6. Piping `clean` into the commands that restore its kept files hangs for good.** N is 3,000.

    rm -f s/pictures/*; conform s sync     # by accident; the frames go to strays/1
    conform s clean | while read word path; do
      [ $word = kept ] && conform s capture s/$path --defer
    done

- Right: the pictures are restored. README.md says to give each kept file to an edit, and the ticket
  has them one to a line. With N at 2,000, the same loop gets going at once.
- Seen: nothing is restored. `clean` waits to write its list, and the first `capture` waits for
  `clean`, as does an edit or `sync` from anywhere else. I stopped it after 60 s. Saving the list to
  a file, and giving it all to one `capture`, takes 2 s.

**7. A large file of the wrong type crashes `capture`.** A video beside the stills, in
`capture card/*`, is such a file.

    echo a > a.jpg; truncate -s 200G take.mov      # or any size above the machine's memory
    conform s capture a.jpg take.mov

- Right: `refused: take.mov isn't a .jpg file`, and exit 1. NOTES.md says that another extension is
  refused.
- Seen: `The program ran out of memory`, a stack trace that doesn't name the file, and exit 102,
  which README.md doesn't list. 40 GB does the same on a machine with 24. An 8 GB file is refused,
  but only after taking 8.4 GB of memory and 6.5 s. The shot is unchanged.

**8. Restoring many altered pictures takes minutes where seconds would do.** N is 10,000.

    for f in s/playback/*; do echo tag >> $f; done     # as root, like a batch tagger that's forced
    conform s capture cam/*.jpg --defer

- Right: seconds. The first capture took 8 s, and this one takes 7 s if pictures/ is emptied first.
- Seen: 199 s, while other edits have to wait. It's 10 s for 2,000 pictures and 48 s for 5,000. It
  prints `moved 1 stray file` 10,000 times, and leaves 10,000 folders in strays/.

### For the owner to decide
I saw each of these.
- If a picture's file is replaced during an update, before its frame is linked, `sync` succeeds and
  shot.json says finished with the wrong picture playing. `status` does notice. README.md names this
  gap, but only warns against writing in playback/.
- A repeated option silently keeps its last value. `hold 1 2 --cut 4 --cut 6` cuts only frame 6, so
  the shot grows by a frame, and `capture a.jpg --on 2 b.jpg --on 3` shows both for three frames.
- `verify` can't check a write-protected shot, such as an archived one. It says only
  `s/shot.json: access is denied`, whether or not a picture is altered.
- A command that has to wait says `end the run that has it`, and then gives advice about WASI.
  That's the library's message, but the run that it says to end is usually a healthy edit.
- Bug 2 has a twin in playback/. One file there that can't be looked up, even Thumbs.db, stops an
  edit with `s/playback: the system reported an error`, which doesn't say which file.
