# label, part, defect, severity, then any remedy and details

# Ashore, walking round
1 bottom blistered B dry size="10 mm" on="the port quarter"
2 bottom damp B dry reading=24
3 topsides faded C polish
4 topsides stained C polish below="the scuppers"
5 keel-joint leaking B rebed rate=slow at="its after end"
6 keel-joint cracked B rebed
7 rudder cracked A repair length="150 mm" at="the leading edge"
8 rudder damp B dry reading=38
9 upper-bearing worn B replace
10 lower-bearing worn B replace
11 hull-anode wasted C replace percent=40
12 cutless play B replace amount="2 mm"

# On deck
13 pulpit bent C degree=slightly
14 foredeck damp B dry reading=27 around=@windlass
15 foredeck crazed C
16 port-wire corroded A replace
17 stbd-wire corroded A replace
18 stbd-wire stranded A replace count=1 at="the gate"
19 stanchion loose A rebed
20 stanchion bent C degree=slightly
21 hatch leaking B rebed
22 hatch crazed C
23 port-winch stiff C service
24 stbd-winch stiff C service
25 windlass seized B service
26 sprayhood faded C replace
27 sprayhood torn C replace
28 liferaft expired A service year=2024
29 flares expired A replace
30 lifebuoy faded C replace

# Rig, from the deck and aloft
31 forestay kinked A replace
32 forestay stranded A replace count=two at="the lower terminal"
33 backstay corroded B replace degree=lightly at="the insulator"
34 port-plate corroded A draw
35 stbd-plate corroded A draw
36 port-plate leaking B rebed
37 spreader loose A secure
38 gooseneck worn B replace
39 main-halyard chafed B replace at="the masthead sheave"
40 genoa-halyard chafed B reroute on=@spreader
41 mainsail stained C
42 mainsail torn B repair at="the second batten pocket" by="a sailmaker"
43 genoa faded C
44 genoa worn C

# Engine bay
45 fuel-hose chafed A replace on=@elbow with="fire-resistant pipe"
46 exhaust-hose perished A replace
47 exhaust-hose single-clip A clip
48 elbow corroded B replace degree=heavily
49 raw-pump leaking B service rate=slow at="the shaft seal"
50 belt loose C tighten
51 belt worn C
52 port-mount perished B replace
53 stbd-mount perished B replace
54 gland leaking B service
55 gland corroded C clean
56 intake seized A replace position=open
57 intake corroded A replace
58 start-battery unsecured A secure
59 house-battery unsecured A secure
60 house-battery corroded C clean at="the terminals"

# Below
61 keel-bolts corroded A draw degree=heavily
62 keel-bolts leaking A draw rate=slow
63 heads-cock stiff B service
64 galley-cock stiff B service
65 galley-cock corroded C clean degree=lightly
66 port-drain single-clip B clip
67 stbd-drain single-clip B clip
68 hand-pump dead A repair
69 power-pump loose C secure
70 gas-hose expired A replace year=2022
71 regulator corroded A replace
72 gas-alarm dead A replace
73 galley-ext expired B service
74 cabin-ext expired B service
75 shore-lead cracked A replace at="the plug"
76 stern-light dead B repair
77 steaming-light dead B repair
78 bulkhead damp B dry reading=22 around=@port-plate
79 port-shelf loose C secure
80 stbd-shelf loose C secure
