#!/bin/sh
# Tries the built program, $PROGRAM, on a real disk. It runs in an empty folder.
set -eu

same() { [ "$1" = "$2" ] || { echo "expected '$2', but got '$1'"; exit 1; }; }

"$PROGRAM" --help | grep -q usage
for letter in a b c; do printf $letter > $letter.png; done
"$PROGRAM" shot init --type png
"$PROGRAM" shot capture a.png b.png --on 2

# A frame is a hard link to a read-only copy, which the camera's next picture doesn't change.
same "$(stat -c %i shot/playback/000002.png)" "$(stat -c %i shot/pictures/000001-*)"
same "$(find shot/pictures -type f -perm /222)" ""
printf z > a.png
same "$(cat shot/playback/*)" aabb

# Linking a frame again would change its inode's ctime.
untouched=$(stat -c %z shot/playback/000001.png)
"$PROGRAM" shot reshoot 3-4 c.png
same "$(stat -c %z shot/playback/000001.png)" "$untouched"
"$PROGRAM" shot insert 3 shot/pictures/000002-*
same "$(cat shot/playback/*)" aabcc

# Whatever takes a frame's name is set aside without being opened or followed.
rm -f shot/playback/00000[123].png
ln -s ../../a.png shot/playback/000001.png
mkfifo shot/playback/000002.png
mkdir shot/playback/000003.png
"$PROGRAM" shot sync
same "$(cat shot/playback/* a.png)" aabccz
same "$(ls shot/strays/1 | wc -l)" 3

# A copy that lost its hard links gets them back.
cp -R shot copy
"$PROGRAM" copy sync
same "$(stat -c %h copy/playback/000001.png)" 3
same "$(cd copy && "$PROGRAM" . verify)" "3 pictures intact"
