#!/bin/sh
# Runs the built program, $PROGRAM, on webs of millions of links, with real threads.
set -eu
. "$(dirname "$0")/helpers.sh"

triangle='a -> b -> c, a -> c'
diamond='a -> b -> d, a -> c -> d'

# A million species stand in a ring, and each is eaten by the next three. So each is at the bottom
# of three triangles, whose short sides span 1 and 1, 1 and 2, or 2 and 1.
awk 'BEGIN {
  n = 1000000
  for (i = 0; i < n; i++) {
    prey = (i * 7919) % n
    for (k = 1; k <= 3; k++) printf "species %d -> species %d\n", prey, (prey + k) % n
  }
}' > ring
expect_count 3000000 ring "$triangle"

# A species reaches those 3, 4 and 5 further on in 2, 3 and 2 ways, which make 5 pairs.
expect_count 5000000 ring "$diamond"

# A pipe is cut into pieces in another way than a file. Both refuse the first bad line.
cat ring | expect_count 3000000 - "$triangle"
sed '2000000s/->/-/; 2000900s/->/-/' ring > damaged
for web in damaged -; do
  cat damaged | motifs count "$web" "$triangle" 2> refusal && exit 1
  grep -q 'web, line 2000000: expected a link' refusal
done

# In a dense web, each of 1,200 species is eaten by all the later ones. So any three make a triangle,
# and any four a diamond.
awk 'BEGIN { for (i = 0; i < 1200; i++) for (j = i + 1; j < 1200; j++) print i, "->", j }' > dense
expect_count $((1200 * 1199 * 1198 / 6)) dense "$triangle"
expect_count $((1200 * 1199 * 1198 * 1197 / 24)) dense "$diamond"

# A diamond's middle roles can be exchanged. The other middle is above or below the pinned one.
expect_count $((600 * 599 * 598 / 2 + 599 * 600 * 599 / 2)) dense "$diamond" --pin c=600

# A large web that's only just dense is counted in lists.
motifs generate --species 20000 --links 4000000 | motifs explain - "$diamond" > explained
grep -qx 'count joins: lists' explained

# One plant has 300,000 grazers, and each of those is eaten by the next. Joining two arrows at a
# time would meet 45 billion pairs of grazers.
awk 'BEGIN { for (i = 1; i <= 300000; i++) printf "plant -> g%d\ng%d -> g%d\n", i, i, i + 1 }' > hub
expect_count 299999 hub "$triangle" --order a,b,c
expect_count 44999850000 hub 'a <- plant -> b'
expect_count $((44999850000 - 299999)) hub 'a <- plant -> b' --induced
expect_count 44999850000 hub 'a <- plant -> b, a -/> b'
expect_count 299999 hub 'a <- plant -> b' --pin b=g150000
expect_count 299999 hub "$triangle" --pin a=plant

# README.md's web is the same to the byte, and has the count that it shows. A separate program, which
# intersected sets of names, got that count too.
readme_web > huge
[ "$(cksum < huge)" = '331786147 90975954' ] || { echo "the default seed's web has changed"; exit 1; }
expect_count 621061 huge 'prey -> small -> big, prey -> big'

# A pinned search starts from its pin. There are far too many chains of 12 to try them all.
expect_count 14 huge 'a -> b -> c -> d -> e' --pin c=s500000
[ "$(motifs list huge 'a -> b -> c -> d -> e' --pin c=s500000 | cut -f 3 | grep -cx s500000)" -eq 14 ]
long='a -> b -> c -> d -> e -> f -> g -> h -> i -> j -> k -> l'
from_pin=$(motifs count huge "$long" --pin h=s500000 --order h,i,j,k,l,g,f,e,d,c,b,a)
expect_count "$from_pin" huge "$long" --pin h=s500000

# Its census takes seconds, and so does each of its counts alone.
motifs census huge > census
[ "$(wc -l < census)" -eq 13 ]
expect_induced_counts huge < census

# That web gets a plant that 100,000 species eat, and a hunter that eats as many. Two triangles that
# share a side are still tight, but a plan that paired the plant's grazers would take hours.
awk 'BEGIN { for (i = 0; i < 100000; i++) printf "plant -> s%d\ns%d -> hunter\n", 10 * i, 7 * i }' |
  cat huge - > two_hubs
two_triangles="$diamond, a -> d"
expect_count "$(motifs count two_hubs "$two_triangles" --order a,d,b,c)" two_hubs "$two_triangles"

# On a generated web, the list, another order and a single thread all agree with the count.
motifs generate --species 600000 --links 3000000 > made
motifs list made "$triangle" > listed
occurrences=$(tail -n +2 listed | sort -u | wc -l)
[ "$occurrences" -gt 100000 ]
[ "$(wc -l < listed)" -eq $((occurrences + 1)) ]
expect_count $((occurrences)) made "$triangle"

# Binding a diamond's ends first finds the same as going round it.
motifs list made "$diamond" --order a,d,b,c > ends_first
motifs list made "$diamond" --order b,a,d,c | sort > going_round
sort ends_first | cmp - going_round
expect_count $(($(wc -l < ends_first) - 1)) made "$diamond"

motifs list made "$triangle" --pin a=s0 > pinned
awk -F '\t' 'NR == 1 || $1 == "s0"' listed | sort > filtered
sort pinned | cmp - filtered

export STET_CORES=1
motifs list made "$triangle" --pin a=s0 | cmp - pinned
motifs list made "$triangle" | cmp - listed
expect_count $((occurrences)) made "$triangle" --order c,a,b
