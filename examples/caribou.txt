47011D23419FCAE71BD0AF6D46  # three copies of an anchor, none of them whole
47011523419FEAE71BD0AF6D46
47011523419FCAE71BD0AF4D46
43011523419FCAE71BD0AF6D46  # a fourth, with a bit of its collar flipped
8701007A023F903917          # two copies of an offset, which tie
87010078023B903917
4702155041DFF46B1BB332F9D1  # an anchor's only copy, which is damaged
87020078FF803D3C80          # an offset from that anchor
8703007800E009CBBE          # an offset from an anchor that was never heard
4C281524319E6F7B1ACE59B5E3  # another animal
