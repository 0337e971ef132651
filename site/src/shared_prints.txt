# Links, each after the start of the SHA-256 of the file that Save SVG gave for it on 2027-01-08.
# Add lines freely, but never change one. If its test fails, a print that was shared has changed.

# Each theme, coloring and search, with enough dragons to use every ink.
256a8de3b26e ?folds=RRLLR&companions=8&reach=nearby&theme=lantern&color=shaded&round=100&width=25
1d9d3231028a ?folds=RRLL&companions=11&reach=anywhere&theme=lantern&color=shaded&round=100&width=10
3204dcac0b78 ?folds=RRL&companions=15&reach=tips&theme=lantern&color=shaded&round=100&width=10
8843fcff112f ?folds=LLLLL&companions=9&reach=nearby&theme=lantern&color=rainbow&round=100&width=10
fd8afed7d877 ?folds=RRLL&companions=13&reach=anywhere&theme=lantern&color=rainbow&round=40&width=80
2944dd251bc0 ?folds=LRR&companions=11&reach=tips&theme=lantern&color=rainbow&round=75&width=100
e88c06b52ce0 ?folds=RR&companions=11&reach=nearby&theme=lantern&color=flat&round=15&width=100
97743f84b29b ?folds=LLLRL&companions=8&reach=anywhere&theme=lantern&color=flat&round=40&width=80
03415fdd65ba ?folds=LLL&companions=11&reach=tips&theme=lantern&color=flat&round=15&width=10
351ccc9470b7 ?folds=RRRLL&companions=8&reach=nearby&theme=woodblock&color=shaded&round=40&width=55
f5370ad05f80 ?folds=RRLRL&companions=7&reach=anywhere&theme=woodblock&color=shaded&round=15&width=25
ab34d5aa1265 ?folds=LLLR&companions=15&reach=tips&theme=woodblock&color=shaded&round=75&width=25
ab0a3e6408e6 ?folds=LRLLR&companions=9&reach=nearby&theme=woodblock&color=rainbow&round=75&width=10
283e20424c6b ?folds=RLLRR&companions=8&reach=anywhere&theme=woodblock&color=rainbow&round=0&width=25
de0a89fa538b ?folds=RLLL&companions=11&reach=tips&theme=woodblock&color=rainbow&round=15&width=80
8d42695d5bb6 ?folds=LRR&companions=13&reach=nearby&theme=woodblock&color=flat&round=75&width=10
164f609b79d7 ?folds=LLLLR&companions=7&reach=anywhere&theme=woodblock&color=flat&round=40&width=100
4bda3aa45bae ?folds=LRLR&companions=13&reach=tips&theme=woodblock&color=flat&round=15&width=25
de666741b671 ?folds=LLLLL&companions=8&reach=nearby&theme=lagoon&color=shaded&round=75&width=80
cdd6fa71e13c ?folds=LR&companions=15&reach=anywhere&theme=lagoon&color=shaded&round=0&width=10
7b4fbe9d5662 ?folds=LRLR&companions=11&reach=tips&theme=lagoon&color=shaded&round=40&width=80
619ec28b8d72 ?folds=RRLLL&companions=9&reach=nearby&theme=lagoon&color=rainbow&round=15&width=80
437c354a7bbe ?folds=LR&companions=15&reach=anywhere&theme=lagoon&color=rainbow&round=15&width=25
a4ecab80889c ?folds=LLRRR&companions=9&reach=tips&theme=lagoon&color=rainbow&round=15&width=10
ee3099577b68 ?folds=LRR&companions=11&reach=nearby&theme=lagoon&color=flat&round=100&width=100
0dadc2dbec41 ?folds=LR&companions=11&reach=anywhere&theme=lagoon&color=flat&round=15&width=80
aee8d4be7c51 ?folds=LLLRR&companions=8&reach=tips&theme=lagoon&color=flat&round=40&width=10
e46e526cb2e2 ?folds=LRLRR&companions=7&reach=nearby&theme=sorbet&color=shaded&round=15&width=10
cc15b60c016c ?folds=RR&companions=11&reach=anywhere&theme=sorbet&color=shaded&round=0&width=25
c95ac66de50c ?folds=RLRLR&companions=8&reach=tips&theme=sorbet&color=shaded&round=0&width=80
26538a81ddbf ?folds=LRRLL&companions=9&reach=nearby&theme=sorbet&color=rainbow&round=0&width=10
8c5220152484 ?folds=LRR&companions=15&reach=anywhere&theme=sorbet&color=rainbow&round=40&width=80
a448a6be47ab ?folds=RRRLL&companions=9&reach=tips&theme=sorbet&color=rainbow&round=40&width=100
1b309bc2564e ?folds=RLLL&companions=11&reach=nearby&theme=sorbet&color=flat&round=75&width=100
e0f8a70b77ad ?folds=RRL&companions=15&reach=anywhere&theme=sorbet&color=flat&round=40&width=55
55b89042def2 ?folds=LL&companions=11&reach=tips&theme=sorbet&color=flat&round=40&width=80

# Long strips, up to the largest print.
9ad69bbfdb6a ?folds=RLRRRLR&companions=5&reach=nearby
93e42ba4750f ?folds=LLRLRLLL&companions=4&reach=anywhere
9d8347f33706 ?folds=RRLLRLLRR&companions=5&reach=tips
85e1cb67cf9d ?folds=RLRRRRRRLLR&companions=2&reach=anywhere
49a04e1623ea ?folds=LRRRLLRRLLRL&companions=15&reach=nearby

# Parts that are left out, or that make no sense, and the ends of each range.
2129fadbdc3f ?
38b532f8333f ?folds=L&companions=0
9188e88b7894 ?folds=RRL
d2efcc72ac36 ?folds=llrl&companions=15&theme=sorbet
109b1f2c2c7b ?companions=1&color=rainbow
2129fadbdc3f ?folds=LXL&companions=16&reach=far&theme=plaid&color=dotted&round=101&width=9
b35a4ec0d669 ?folds=LLLLLLLLLLLLL&companions=0&round=-1&width=101
819b63d21597 ?folds=R&companions=2&round=0&width=100
97168d86a633 ?folds=LR&companions=1&round=1&width=10

# Copies fitted by hand that win, tie, lose, wait, block every tip, come twice or are broken.
a3e504e384fb ?folds=L&companions=1&reach=tips&hand=1.2.1.-1
86222dc1aa04 ?folds=L&companions=1&reach=tips&hand=1.0.-1.0
86222dc1aa04 ?folds=L&companions=1&reach=tips&hand=1.2.1.-1_1.0.-1.0
911a0604749a ?folds=L&companions=2&reach=tips&hand=0.2.1.-1_1.4.0.0_x_2.0.1.-1_3.2.1.-1
92283e98ee9c ?folds=L&companions=15&reach=tips&hand=15.1.-3.-1
a66befb21a78 ?folds=LLL&companions=15&reach=tips&hand=1.1.-2.1_2.3.-1.-2_3.2.-3.-1
b08185afa543 ?folds=LLL&companions=3&reach=nearby&hand=1.1.-2.1_2.3.-1.-2_3.2.-3.-1
ca084cf186ea ?folds=LLL&companions=5&reach=anywhere&hand=1.1.-2.1_2.3.-1.-2_3.2.-3.-1

# Each paper, both ways round.
032b0eef598f ?folds=LLRL&paper=a4
90917775d7f9 ?folds=LLRL&paper=a4&orientation=landscape&caption=off&theme=woodblock
759b8d797db1 ?folds=RRL&companions=9&paper=a3&caption=off
84025e90fe00 ?folds=RRL&companions=9&paper=a3&orientation=landscape&color=rainbow
f2b39afc1b84 ?folds=L&companions=0&paper=letter
fb53a86ff82e ?folds=LRL&paper=letter&orientation=landscape&fill=off&segment=7

# Fills, with two whose length doesn't suit.
adbdbb6e96ef ?folds=LLL&companions=0&paper=a4&fill=on&segment=20
c49cd2a29fbf ?folds=LLL&companions=0&paper=a4&orientation=landscape&fill=on&segment=20&theme=lagoon
94ab65840a6d ?folds=LLL&companions=3&reach=tips&hand=1.1.-2.1_2.3.-1.-2_3.2.-3.-1&paper=a4&fill=on&segment=15
cda24b3642df ?folds=LRRL&companions=1&paper=letter&orientation=landscape&caption=off&fill=on&segment=17
d055f5c94b6d ?folds=RLL&companions=1&paper=a3&fill=on&segment=20&color=flat
dc12eb4ac0e3 ?folds=L&companions=0&paper=a4&fill=on
5ceeef78f6bd ?folds=LLLLL&companions=7&paper=a4&fill=on&segment=20

# Screen ignores the paper's other parts, and a senseless one gets its usual value.
b08185afa543 ?folds=LLL&paper=napkin&orientation=landscape&caption=off&fill=on&segment=99
54c50581fb2c ?folds=LLL&paper=a4&orientation=sideways&caption=no&fill=yes&segment=1

# Places that are ruled out, with broken ones, an eleventh, and one that a hand has taken.
b8bc015d11c8 ?out=2.32.0
59a89c12c52f ?out=2.32.0_1.32.-32
e5032b618a12 ?folds=LLLL&out=0.2.2
52e1b355deb2 ?folds=LLLL&out=0.2.2&reach=anywhere
d7fe0c8cba3f ?folds=LLLL&out=0.2.2_1.0.0
e5032b618a12 ?folds=LLLL&out=4.0.0_0.2.2_x_0.2_0.2.2
e337e9077a72 ?folds=LLLL&companions=2&hand=2.0.2.2&out=0.2.2
087d0bb88d3a ?folds=LLLLL&companions=1&reach=anywhere&out=2.-4.4_1.0.0_3.0.0_2.-6.-2_2.-8.4_2.-8.0_2.-1.0_2.-1.2_2.0.-1_0.4.-4_0.-4.4

# So many that one tip, both tips, Nearby's eight and then the right side have no room.
ce8e1737ae20 ?folds=LLL&companions=7&reach=tips&out=1.0.0
91dc8ca7533e ?folds=LLL&reach=tips&out=1.0.0_3.0.0_2.0.0_1.-4.0_3.0.-4_2.-4.-4
f109e2b0d0fa ?folds=LLLL&out=2.-4.0_1.0.0_3.0.0_2.-1.0_2.-2.1_1.1.1_3.-1.1_2.0.0
43176762d89d ?folds=LLLL&out=2.-4.0_1.0.0_3.0.0_2.-1.0_2.-2.1_1.1.1_3.-1.1_2.0.0_0.5.0_1.2.4

# Fills round such a nest. The second has a filler in the place that's ruled out.
85244429197d ?folds=LLLL&out=0.2.2&paper=a4&fill=on&segment=12
adbdbb6e96ef ?folds=LLL&companions=0&out=2.-2.-2&paper=a4&fill=on&segment=20
