# Prints a network of ordinary banks that lend to each other at random. Each has a capital of 1,000
# to 2,000 on assets of about 31,000, and b0 has 6,000. Deposits are at rank 1, and aren't due.
#
# These may be set with -v:
#   n, loans         the number of banks, and of debts that each owes to others
#   first, last      the ranks of those debts
#   reach            how far along the list a bank's creditors may be, either way
#   fall             fall_if_all_sold
#   own              the committee's bank
#   banks, debts     more items for the file's lists, each followed by a comma
#   seed

# Each awk has its own rand(), and this has to be the same in all of them.
function draw(low, high) {
  seed = seed * 48271 % 2147483647
  return low + seed % (high - low + 1)
}

BEGIN {
  if (!n) n = 10000
  if (!loans) loans = 20
  if (!first) first = 2
  if (!last) last = first
  if (!reach) reach = n / 2
  if (!own) own = "b0"
  if (!seed) seed = 1

  printf "{\"own_bank\": \"%s\", \"asset\": {\"price\": 100, \"fall_if_all_sold\": %d},", own, fall
  printf "\"institutions\": [%s", banks
  for (i = 0; i < n; i++) {
    printf "%s{\"name\": \"b%d\", \"cash\": 11000, \"holdings\": 100}", i ? "," : "", i
    deposits[i] = 21000 - (i ? draw(1000, 2000) : 6000)
  }

  printf "], \"debts\": [%s", debts
  for (i = 0; i < n; i++) for (k = 0; k < loans; k++) {
    distance = draw(1, reach)
    creditor = (draw(0, 1) ? i + distance : i + n - distance) % n
    amount = draw(1, int(20000 / loans))
    deposits[i] -= amount
    deposits[creditor] += amount
    printf "{\"debtor\": \"b%d\", \"creditor\": \"b%d\", \"amount\": %d, \"rank\": %d},", \
      i, creditor, amount, draw(first, last)
  }

  for (i = 0; i < n; i++) {
    if (deposits[i] < 0) deposits[i] = 0
    printf "%s{\"debtor\": \"b%d\", \"amount\": %d, \"percent_due\": 0}", \
      i ? "," : "", i, deposits[i]
  }

  print "]}"
}
