animal,time,latitude,longitude,message,anchor,copies,checksum
Ada,2026-05-01T06:30:00Z,67.9011,-150.20455,fix collar=12 number=40,,1,passed
Ada,2026-05-01T08:00:00Z,68.12695,-149.55441,step collar=7 anchor=1 index=0,fix collar=7 number=1,2,broke tie
