Tank       Holds    Capacity   Full
1P    212,350 kg  900,000 kg  23.5%
1S     52,819 kg  900,000 kg   5.8%
