Condition survey of the sloop Kittiwake
=======================================

Safety equipment and gas
------------------------

The four-person liferaft expired in 2024, and must be serviced before the vessel
next goes to sea. The distress flares are out of date, and the flexible gas hose
expired in 2022. All of them have to be replaced before any further use. The gas
regulator is corroded, and the gas alarm does not work. Both must be replaced
before she sails again.

The galley and forecabin fire extinguishers are out of date, and should be
serviced within three months.

The horseshoe lifebuoy is faded, and can be replaced at the next lay-up.

Hull, keel and steering
-----------------------

The aft keel bolts are heavily corroded and weep. The bolts must be drawn for
inspection before the vessel next goes to sea. The spade rudder has a crack 150
mm long at the leading edge. The rudder has to be repaired before any further
use.

The hull laminate below the waterline has osmotic blisters up to 10 mm across on
the port quarter, and shows raised moisture (meter reading 24). The laminate
needs to be dried out and resealed in the next three months. The keel joint is
cracked and weeps at its after end. The joint ought to be rebedded within three
months. The rudder is saturated (meter reading 38), and should be dried out and
resealed within three months. The upper and lower rudder bearings are worn, and
need to be replaced in the next three months.

The topsides are faded and are stained below the scuppers. The topsides could be
polished when convenient. The hull anode is about 40 per cent wasted, and may be
replaced as routine maintenance.

Deck and fittings
-----------------

The port guardwire is corroded, and must be replaced before she sails again. The
starboard guardwire is corroded and has a broken strand at the gate. The
starboard guardwire must be replaced before the vessel next goes to sea. The
port midships stanchion is loose, and has to be rebedded before any further use.

The foredeck shows raised moisture (meter reading 27) around the anchor
windlass. The foredeck ought to be dried out and resealed within three months.
The forward hatch leaks, and should be rebedded within three months. The
windlass is seized, and needs to be serviced in the next three months.

The foredeck and the hatch are crazed. This is of no structural concern. The bow
pulpit and the stanchion are slightly bent. No action is needed at present. The
port and starboard primary winches are stiff, and can be serviced at the next
lay-up. The sprayhood is faded and torn, and could be replaced when convenient.

Rig and sails
-------------

The forestay is kinked and has two broken strands at the lower terminal. The
forestay must be replaced before she sails again. The port and starboard
chainplates are corroded, and must be drawn for inspection before the vessel
next goes to sea. The lower port spreader is loose, and has to be secured before
any further use.

The backstay is lightly corroded at the insulator, the boom gooseneck is worn,
and the main halyard is chafed at the masthead sheave. All three ought to be
replaced within three months. The port chainplate leaks, and should be rebedded
within three months. The genoa halyard chafes against the spreader, and needs to
be rerouted in the next three months. The mainsail is torn at the second batten
pocket, and ought to be repaired by a sailmaker within three months.

The mainsail is stained. This is of no structural concern. The furling genoa is
faded and worn. No action is needed at present.

Engine and stern gear
---------------------

The fuel feed hose chafes against the exhaust elbow, and must be replaced with
fire-resistant pipe before she sails again. The wet exhaust hose is perished and
is held by a single clip. It must be replaced and double-clipped before the
vessel next goes to sea.

The elbow is heavily corroded, and the cutless bearing has 2 mm of play. Both
should be replaced within three months. The raw water pump weeps at the shaft
seal, and the stern gland leaks. Both need to be serviced in the next three
months. The port and starboard engine mounts are perished, and ought to be
replaced within three months.

The alternator belt is loose, and may be tightened as routine maintenance. It is
also worn. This is of no structural concern. The gland is corroded, and can be
cleaned at the next lay-up.

Seacocks and plumbing
---------------------

The engine intake seacock is corroded and is seized open. The seacock has to be
replaced before any further use. The manual bilge pump does not work, and must
be repaired before she sails again.

The heads outlet seacock and the galley seacock under the sink are stiff, and
should be serviced within three months. The port and starboard cockpit drains
are held by single clips, and need to be double-clipped in the next three
months.

The galley seacock is lightly corroded, and could be cleaned when convenient.
The electric bilge pump is loose, and may be secured as routine maintenance.

Electrical system
-----------------

The starter and domestic batteries are not secured, and must be secured before
the vessel next goes to sea. The shore power lead is cracked at the plug, and
has to be replaced before any further use.

The stern and steaming lights do not work, and ought to be repaired within three
months.

The domestic battery is corroded at the terminals, and can be cleaned at the
next lay-up.

Accommodation
-------------

The main bulkhead shows raised moisture (meter reading 22) around the port
chainplate. The bulkhead should be dried out and resealed within three months.

The port and starboard shelves in the forecabin are loose, and could be secured
when convenient.
