severity A advise "must be {remedy} before she sails"
severity C judge "{this is|these are} only cosmetic"
topic rig "Rig" when area is rig
combine by defect, remedy

defect corroded say "{is|are} [{degree}] corroded"
defect kinked say "{is|are} kinked [at {at}]"
defect stained say "{is|are} stained"
remedy replace "replaced"

part port "port chainplate" in rig short "chainplate"
part stbd "starboard chainplate" in rig short "chainplate"
part stay "inner forestay" in rig short "forestay"
