# The parts of one boat.
title "Condition survey of the sloop Kittiwake"

part liferaft "four-person liferaft" in safety short "liferaft"
part flares "distress flares" in safety plural short "flares"
part galley-ext "galley fire extinguisher" in safety short "extinguisher", "galley extinguisher"
part cabin-ext "forecabin fire extinguisher" in safety short "extinguisher"
part lifebuoy "horseshoe lifebuoy" in safety short "lifebuoy"
part gas-hose "flexible gas hose" in gas short "hose", "gas hose"
part regulator "gas regulator" in gas short "regulator"
part gas-alarm "gas alarm" in gas short "alarm"

part bottom "hull laminate" in hull located "below the waterline" short "laminate"
part topsides "topsides" in hull plural
part keel-bolts "aft keel bolts" in hull plural short "bolts"
part keel-joint "keel joint" in hull short "joint"
part rudder "spade rudder" in hull short "rudder"
part upper-bearing "upper rudder bearing" in hull short "bearing", "upper bearing"
part lower-bearing "lower rudder bearing" in hull short "bearing", "lower bearing"
part hull-anode "hull anode" in hull short "anode"

part foredeck "foredeck" in deck
part pulpit "bow pulpit" in deck short "pulpit"
part port-wire "port guardwire" in deck short "guardwire"
part stbd-wire "starboard guardwire" in deck short "guardwire"
part stanchion "port midships stanchion" in deck short "stanchion"
part hatch "forward hatch" in deck short "hatch"
part port-winch "port primary winch" in deck short "winch", "port winch"
part stbd-winch "starboard primary winch" in deck short "winch", "starboard winch"
part windlass "anchor windlass" in deck short "windlass"
part sprayhood "sprayhood" in deck

part forestay "forestay" in rig
part backstay "backstay" in rig
part port-plate "port chainplate" in rig short "chainplate"
part stbd-plate "starboard chainplate" in rig short "chainplate"
part spreader "lower port spreader" in rig short "spreader"
part gooseneck "boom gooseneck" in rig short "gooseneck"
part main-halyard "main halyard" in rig short "halyard"
part genoa-halyard "genoa halyard" in rig short "halyard"
part mainsail "mainsail" in rig
part genoa "furling genoa" in rig short "genoa"

part fuel-hose "fuel feed hose" in engine short "hose", "fuel hose"
part exhaust-hose "wet exhaust hose" in engine short "hose", "exhaust hose"
part elbow "exhaust elbow" in engine short "elbow"
part raw-pump "raw water pump" in engine short "pump"
part belt "alternator belt" in engine short "belt"
part port-mount "port engine mount" in engine short "mount"
part stbd-mount "starboard engine mount" in engine short "mount"
part gland "stern gland" in engine short "gland"
part cutless "cutless bearing" in engine short "bearing"

part intake "engine intake seacock" in plumbing short "seacock", "intake seacock"
part heads-cock "heads outlet seacock" in plumbing short "seacock", "heads seacock"
part galley-cock "galley seacock" in plumbing located "under the sink" short "seacock"
part port-drain "port cockpit drain" in plumbing short "drain"
part stbd-drain "starboard cockpit drain" in plumbing short "drain"
part hand-pump "manual bilge pump" in plumbing short "pump", "manual pump"
part power-pump "electric bilge pump" in plumbing short "pump", "electric pump"

part start-battery "starter battery" in electrics short "battery"
part house-battery "domestic battery" in electrics short "battery"
part shore-lead "shore power lead" in electrics short "lead"
part stern-light "stern light" in electrics short "light"
part steaming-light "steaming light" in electrics short "light"

part bulkhead "main bulkhead" in interior short "bulkhead"
part port-shelf "port shelf" in interior located "in the forecabin"
part stbd-shelf "starboard shelf" in interior located "in the forecabin"
