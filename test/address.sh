# What the scripts on long sentences share. It needs word_list.sh.
address='Four score and seven years ago our fathers brought forth on this continent, a new nation,
conceived in Liberty, and dedicated to the proposition that all men are created equal. '
copies() { for _ in $(seq "$1"); do printf '%s' "$address"; done; }

# Every word fits the address, and one in the middle takes a q with no u.
word_list etaoinshrdlucm '' | sed '100000s/.*/qat/' > list

# Each reply should take about two seconds at most. The limit leaves room for a busy machine, and
# for the build that a plain `stet test` makes, which is half as fast.
play() {
  printf "${2-}\n/undo\n/hint\n/finish\n" | timeout 40 "$PROGRAM" --words list "$1" > out ||
    { echo "too slow, or failed, on $(echo "$1" | wc -c) characters"; exit 1; }
}
