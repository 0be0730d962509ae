# Helpers for the speed-of-*.sh scripts, which set `limit` to the seconds that a run may take.

# Commits the script that this awk statement prints to the store "news". A semicolon that it prints
# stands for a line break. What the run prints is left in the file "out".
commit_printed() {
  awk "BEGIN { $1 }" | tr ';' '\n' > script
  timeout "$limit" "$PROGRAM" run news script > out \
    || { echo "too slow, or refused: $1" >&2; exit 1; }
}

# Commits the transactions that this awk statement prints for each n from 1 to $count.
commit_each() { commit_printed "for (n = 1; n <= $count; n++) { $1 }"; }

# Commits one transaction, which starts with $1 and has the lines that $2 prints for each n.
commit_batch() {
  commit_printed "print \"$1\"; for (n = 1; n <= $count; n++) { $2 }; print \"commit\""
}

new_store() {
  rm -rf news
  "$PROGRAM" init news
}
