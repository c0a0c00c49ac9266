#!/bin/sh
# The built program prints the cards of the longest bars: a staircase of a thousand bends, with each
# kind of post and with springback, and a smooth curve of two hundred.
set -e

# The staircase has the longest straights and the thinnest bar. After the stairs come three turns to
# the left, the last of which crosses them.
awk 'BEGIN {
  printf "{\"bar\":{\"thickness\":0.1,\"first_straight\":100000,\"bends\":["
  for (i = 0; i < 1000; i++) {
    side = (i >= 997 || i % 2 == 1) ? "left" : "right"
    straight = (i == 997 || i == 998) ? 50000 : 100000
    printf "%s{\"side\":\"%s\",\"angle\":90,\"straight\":%d}", i ? "," : "", side, straight
  }
  printf "]},\"steps\":["
  for (i = 0; i < 1000; i++) printf "%s{\"bend\":%d,\"held\":\"a\"}", i ? "," : "", i
  printf "],\"bench\":{}}"
}' > stairs.json

"$PROGRAM" stairs.json --card > card.txt
grep -qx "SHOP CARD: 1,000 bends, 997 flips, 1 BLOCKED" card.txt
grep -q "^Cut 100000000 mm of 0.1 mm bar" card.txt
tail -n 1 card.txt | grep -q "BLOCKED: the bar strikes itself"

# Round a post, each corner is 30.1 * (1 - pi / 4) mm shorter.
sed 's/"bench":{}/"bench":{"post":30}/' stairs.json > rounded.json
"$PROGRAM" rounded.json --card > card.txt
grep -qx "SHOP CARD: 1,000 bends, 997 flips, 1 BLOCKED" card.txt
grep -q "^Cut 99993540.5 mm of 0.1 mm bar" card.txt
tail -n 1 card.txt | grep -q "BLOCKED: the bar strikes itself"

# Springback adds to every pull, and leaves the cut as it was.
sed 's/"thickness"/"springback":15,"thickness"/' rounded.json > springy.json
"$PROGRAM" springy.json --card > card.txt
grep -qx "SHOP CARD: 1,000 bends, 997 flips, 1 BLOCKED" card.txt
grep -q "^Cut 99993540.5 mm of 0.1 mm bar" card.txt
test "$(grep -c ' 105°$' card.txt)" = 1000

# A smooth curve of slight bends, whose springback wraps a hundred of them round the post in each pull.
awk 'BEGIN {
  printf "{\"bar\":{\"thickness\":10,\"springback\":15,\"first_straight\":100,\"bends\":["
  for (i = 0; i < 200; i++) {
    printf "%s{\"side\":\"left\",\"angle\":0.1,\"straight\":%s}", i ? "," : "", i < 199 ? 0.2 : 100
  }
  printf "]},\"steps\":["
  for (i = 0; i < 200; i++) printf "%s{\"bend\":%d,\"held\":\"b\"}", i ? "," : "", i
  printf "],\"bench\":{\"post\":100}}"
}' > curve.json
"$PROGRAM" curve.json --card | grep -qx "SHOP CARD: 200 bends, 0 flips, all clear"
