# For a script that starts in the project's folder. Builds the command as $PROGRAM, and moves to an
# empty folder that's removed at the end.
work=$(mktemp -d)
trap 'rm -rf "$work"' EXIT

PROGRAM=$work/joint-bill
stet build src/joint-bill/main.stet --dev -o "$PROGRAM"
cd "$work"
