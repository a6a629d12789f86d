# awk -f on_air.awk ORDER OLD NEW
# Prints the plan that's on the air once crews have done a work order that has `later` lines.

# A job is three words, or six if it's a move.
FILENAME == ARGV[1] {
  if ($1 == "later") for (at = 3; at < NF; at += ($(at + 1) == "moves" ? 6 : 3)) later[$at]
  next
}

# A plan may have comments, carriage returns and a byte order mark.
{ sub(/#.*/, ""); gsub(/\r/, " ") }
$1 ~ /(channel|blocked)$/ && ($2 in later) == (FILENAME == ARGV[2])

END { print "end" }
