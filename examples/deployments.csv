animal,collar,start,end,notes
Ada,12,2026-03-14T19:00:00Z,2026-05-01T07:00:00Z,
Ada,7,2026-05-01T07:00:00Z,,"recaptured, and given a new collar"
Bo,12,2026-05-20T18:30:00Z,,
