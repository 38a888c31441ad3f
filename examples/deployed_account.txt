lost fix collar=7 number=2 (1 copy): it fails its checksum
withheld step collar=7 anchor=2 index=0: its anchor (fix collar=7 number=2) couldn't be recovered
withheld step collar=7 anchor=3 index=0: its anchor (fix collar=7 number=3) never arrived
withheld fix collar=7 number=1: collar 7 wasn't on an animal at 2026-05-01T06:00:00Z
stray 43011523419FCAE71BD0AF6D46: probably a damaged copy of fix collar=7 number=1
deployment Ada (collar 12): 1 placed, 2026-05-01T06:30:00Z to 2026-05-01T06:30:00Z
deployment Ada (collar 7): 1 placed, 2026-05-01T08:00:00Z to 2026-05-01T08:00:00Z
deployment Bo (collar 12): 0 placed
receptions: 9 voted, 1 stray, 0 unrecognized, 0 unreadable
messages: 5 recovered, 1 lost
positions: 2 placed, 3 withheld
