lost fix collar=7 number=2 (1 copy): it fails its checksum
withheld step collar=7 anchor=2 index=0: its anchor (fix collar=7 number=2) couldn't be recovered
withheld step collar=7 anchor=3 index=0: its anchor (fix collar=7 number=3) never arrived
stray 43011523419FCAE71BD0AF6D46: probably a damaged copy of fix collar=7 number=1
receptions: 9 voted, 1 stray, 0 unrecognized, 0 unreadable
messages: 5 recovered, 1 lost
positions: 3 placed, 2 withheld
