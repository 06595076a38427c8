Tank       Holds    Capacity   Full
1P    424,702 kg  900,000 kg  47.1%
1S    106,641 kg  900,000 kg  11.8%
