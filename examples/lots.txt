Lot L1
  permitted: Hamburg
  permitted: Yokohama
  permitted: Valparaíso
Lot L2
  permitted: Valparaíso
  refused: Hamburg (put off cutting until 2027-03-04)
    H2, mancozeb: inside the waiting period of 7 days
      T2: 860 g/ha on 2027-02-25
  refused: Yokohama (put off cutting until 2027-07-01)
    H2, mancozeb: 2060 g/ha this season, over the limit of 2000
      T1: 1200 g/ha on 2027-02-01
      T2: 860 g/ha on 2027-02-25
Lot L3
  permitted: Yokohama
  permitted: Valparaíso
  refused: Hamburg (no date to wait for)
    H4, chlorpyrifos: banned
      T3: drift on 2027-02-10, in wash water from H3
    H4, imazalil: no test proves the limit of 0.01 mg/kg
      W5: added to the wash water
      R1: too coarse, as it can't measure below 0.05 mg/kg
