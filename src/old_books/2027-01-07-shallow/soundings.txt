Tank       Holds    Capacity   Full
1P    400,006 kg  900,000 kg  44.4%
1S          1 kg  900,000 kg  <0.1%
