# A surveyor's house style, which he uses for every boat.

# Severities, with the worst first. The wordings of each take turns.
severity A
  heading "Before the vessel next goes to sea"
  advise "must be {remedy} before the vessel next goes to sea"
  advise "{has|have} to be {remedy} before any further use"
  advise "must be {remedy} before she sails again"
severity B
  heading "Within three months"
  advise "should be {remedy} within three months"
  advise "{needs|need} to be {remedy} in the next three months"
  advise "ought to be {remedy} within three months"
  judge "{this|these points} should be looked at again in three months"
severity C
  heading "Routine maintenance"
  advise "can be {remedy} at the next lay-up"
  advise "could be {remedy} when convenient"
  advise "may be {remedy} as routine maintenance"
  judge "{this is|these faults are} of no structural concern"
  judge "no action is needed at present"

# The first topic that matches takes a finding.
topic safety "Safety equipment and gas" when area is safety or gas
topic hull "Hull, keel and steering" when area is hull
topic deck "Deck and fittings" when area is deck
topic rig "Rig and sails" when area is rig
topic engine "Engine and stern gear" when area is engine
topic plumbing "Seacocks and plumbing" when area is plumbing
topic electrics "Electrical system" when area is electrics
topic interior "Accommodation" when area is interior

order topics first safety by severity last interior
order findings by severity, part
paragraphs by severity up to 4

combine by part, remedy
combine by defect, remedy up to 4
combine by part
combine by remedy up to 3
combine by defect up to 3

# A rule that uses any other detail is refused.
detail amount, around, at, below, by, count, degree, length, on, percent, position, rate, reading,
  size, with, year

defect bent say "{is|are} [{degree}] bent [at {at}]"
defect blistered say "{has|have} osmotic blisters up to {size} across [on {on}]"
defect chafed
  say "{chafes|chafe} against {on}"
  say "{is|are} [{degree}] chafed [at {at}]"
defect corroded say "{is|are} [{degree}] corroded [at {at}]"
defect cracked
  say "{has a crack|have cracks} {length} long [at {at}]"
  say "{is|are} cracked [at {at}]"
defect crazed say "{is|are} crazed [around {around}]"
defect damp
  say "{is|are} saturated (meter reading {reading}) [around {around}]" when reading >= 30
  say "{shows|show} raised moisture (meter reading {reading}) [around {around}]"
defect dead say "{does|do} not work"
defect expired
  say "expired in {year}"
  say "{is|are} out of date"
defect faded say "{is|are} faded"
defect kinked say "{is|are} kinked [at {at}]"
defect leaking
  say "{weeps|weep} [at {at}]" when rate is slow
  say "{leaks|leak} [at {at}]"
defect loose say "{is|are} loose"
defect missing say "{is|are} missing"
defect perished say "{is|are} perished"
defect play say "{has|have} {amount} of play"
defect seized say "{is|are} seized [{position}]"
defect single-clip say "{is held by a single clip|are held by single clips}"
defect stained say "{is|are} stained [below {below}]"
defect stiff say "{is|are} stiff"
defect stranded
  say "{has|have} a broken strand [at {at}]" when count is 1
  say "{has|have} {count} broken strands [at {at}]"
defect torn say "{is|are} torn [at {at}]"
defect unsecured say "{is|are} not secured"
defect wasted say "{is|are} [about {percent} per cent] wasted"
defect worn say "{is|are} [{degree}] worn"

remedy clean "cleaned"
remedy clip "double-clipped"
remedy draw "drawn for inspection"
remedy dry "dried out and resealed"
remedy polish "polished"
remedy rebed "rebedded"
remedy repair "repaired [by {by}]"
remedy replace "replaced [with {with}]" covers repair, service, clean, polish
remedy reroute "rerouted"
remedy secure "secured"
remedy service "serviced"
remedy tighten "tightened"

noun shelf plural shelves
